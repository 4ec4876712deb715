@import "stet/look";
@palette { color: #d98a52; gray: cool }

:root { color-scheme: dark; }
html, body { height: 100%; margin: 0; }

main { display: grid; grid-template-rows: minmax(0, 1fr) clamp(4rem, 15dvh, 9rem) auto; height: 100dvh; }

.bench { position: relative; min-height: 0; }
.bench canvas { position: absolute; inset: 0; width: 100%; height: 100%; touch-action: none; cursor: crosshair; }
.notice { position: absolute; inset: 45% 0 auto; text-align: center; }

.section { position: relative; margin: 0; border-top: 1px solid var(--border); }
.section canvas { position: absolute; inset: 0; width: 100%; height: 100%; }
.section figcaption { position: absolute; inset: 0.1rem 0.4rem auto; z-index: 1; display: flex; justify-content: space-between; margin: 0; font-size: 0.7rem; color: var(--muted-foreground); }
.section figcaption span { color: #89edff; }

.toolbar { display: flex; flex-wrap: wrap; justify-content: center; align-items: center; gap: 0.25rem 1.5rem; padding: 0.4rem; border-block: 1px solid var(--border); }
.toolbar [role=group] { display: flex; gap: 2px; }
.toolbar button { flex-direction: column; gap: 0.2rem; width: 3.4rem; min-width: 0; height: auto; padding: 0.45rem 0; font-size: 0.75rem; }
.toolbar button svg { width: 1.25rem; height: 1.25rem; }
.toolbar button[aria-pressed=true] { background: var(--primary); color: var(--primary-foreground); }
.toolbar .chores svg { color: var(--primary-text); }
.toolbar .size { width: 5.5rem; gap: 0; font-size: 0.75rem; text-align: center; }
