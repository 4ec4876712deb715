@import "stet/look";
@palette { color: #d98a52; gray: cool }

:root { color-scheme: dark; }
html, body { height: 100%; margin: 0; }

main { display: grid; grid-template: "bench panel" minmax(0, 1fr) "section panel" clamp(4rem, 15dvh, 9rem) "toolbar panel" auto / minmax(0, 1fr) 19.5rem; height: 100dvh; }

.bench { grid-area: bench; position: relative; min-height: 0; }
.bench canvas { position: absolute; inset: 0; width: 100%; height: 100%; touch-action: none; cursor: crosshair; }
.bench canvas:focus-visible { outline-offset: -2px; }
.bench canvas:not(:focus-visible) ~ .keys, .keys:has(+ .waiting) { display: none; }
.caption, .keys, .waiting { position: absolute; inset: 0.4rem 0.5rem auto; width: fit-content; margin: 0 auto; padding: 0.2rem 1rem; border-radius: 1rem; text-align: center; font-size: 0.9rem; background: #0b1214d9; pointer-events: none; }
.keys, .waiting { inset: auto 0.5rem 0.4rem; }
.waiting { display: flex; align-items: center; gap: 0.6rem; font-size: 0.8rem; }
.waiting strong { color: var(--primary-text); }
.waiting ol { display: flex; flex-wrap: wrap; column-gap: 0.3em; margin: 0; padding: 0; list-style: none; }
.waiting li { margin: 0; }
.waiting li:not(:last-child)::after { content: "›" / ""; margin-left: 0.3em; color: var(--muted-foreground); }
.caption strong { margin-right: 0.4em; font: 500 1.15rem Georgia, "Times New Roman", serif; color: var(--primary-text); }
.notice { position: absolute; inset: 45% 0 auto; text-align: center; }

.section { grid-area: section; position: relative; margin: 0; border-top: 1px solid var(--border); }
.section canvas { position: absolute; inset: 0; width: 100%; height: 100%; }
.section figcaption { position: absolute; inset: 0.1rem 0.4rem auto; z-index: 1; display: flex; justify-content: space-between; margin: 0; font-size: 0.7rem; line-height: 1.1; color: var(--muted-foreground); }
.section figcaption span { color: #89edff; }

.toolbar { grid-area: toolbar; display: flex; flex-wrap: wrap; justify-content: center; align-items: center; gap: 0.25rem 1rem; padding: 0.4rem; border-block: 1px solid var(--border); }
.toolbar [role=group] { display: flex; gap: 2px; }
.toolbar button { flex-direction: column; gap: 0.2rem; width: 3.2rem; min-width: 0; height: auto; padding: 0.45rem 0; font-size: 0.75rem; }
.toolbar button svg { width: 1.25rem; height: 1.25rem; }
.toolbar button[aria-pressed=true] { background: var(--primary); color: var(--primary-foreground); }
.toolbar .chores svg { color: var(--primary-text); }
.toolbar :is(.size, .stop) { width: 5.5rem; gap: 0; font-size: 0.75rem; text-align: center; }
.toolbar .stop { align-self: center; width: 7rem; white-space: nowrap; }
.toolbar .stop b { font-weight: inherit; font-variant-numeric: tabular-nums; color: var(--primary-text); }

aside { grid-area: panel; display: flex; flex-direction: column; gap: 1.25rem; padding: 1.1rem; overflow-y: auto; border-left: 1px solid var(--border); }
aside > :not(dialog) { flex: none; margin: 0; }
h1 { font: 500 1.6rem/1.2 Georgia, "Times New Roman", serif; color: var(--primary-text); }
hgroup p { margin-top: 0.4rem; font-size: 0.85rem; }

.buttons { display: grid; grid-template-columns: 3fr 2fr 2fr; gap: 0.4rem; }
.buttons > button { padding-inline: 0.4rem; }
.buttons > :last-child { grid-column: span 3; }

.gauges { display: grid; grid-template-columns: repeat(4, auto); justify-content: space-between; gap: 0; }
.gauges dt, .hardness span { font-size: 0.75rem; color: var(--muted-foreground); }
.gauges dd { margin: 0; font-size: 1.15rem; font-variant-numeric: tabular-nums; }

.hardness { --tone: #6fc3a8; display: flex; flex-wrap: wrap; justify-content: space-between; gap: 0.3rem; }
.hardness:is([data-temper=at_risk], [data-temper=fragile]) { --tone: #f0b849; }
.hardness[data-temper=overworked] { --tone: #ff7a6b; }
.hardness strong { font-size: 0.75rem; color: var(--tone); }
.hardness progress { width: 100%; }
.hardness progress::-webkit-progress-value { background: var(--tone); }
.hardness progress::-moz-progress-bar { background: var(--tone); }

/* The notices keep clear of every control. They lie at the top of the bench, and if they pile up past the section, the oldest are cut off. */
.toasts { --toasts-inset: 0 20rem auto 0.5rem; --room: calc(100dvh - 9rem); width: auto; max-width: 34rem; margin-inline: auto; flex-direction: column-reverse; overflow: hidden; font-size: 0.85rem; }
.toasts:popover-open { display: flex; max-height: var(--room) !important; }
.toast { flex: none; }

/* Where the panel has room for them under its buttons, they keep off the sheet too. */
@media (width > 50rem) and (height >= 34rem) {
  .toasts { --toasts-inset: auto 1rem 1rem auto; --room: calc(100dvh - 16rem); max-width: 18rem; flex-direction: column; }
}

/* A hand slips a little between two clicks, and a finger slips more. */
.shield { position: fixed; z-index: 2; width: 2rem; aspect-ratio: 1; translate: -50% -50%; touch-action: manipulation; }
.shield.wide { width: 5rem; }

.ledger :is(th, td) { padding: 0.35rem 0.3rem; font-size: 0.8rem; white-space: nowrap; }
.swatch { display: inline-block; flex: none; width: 0.8em; height: 0.8em; margin-right: 0.45em; border-radius: 50%; box-shadow: 0 0 0 1px #fff5; }

.editor { width: min(29rem, 94vw); }
.editor .row { --gap: 0.3rem; }
.editor .pattern { display: grid; grid-template-columns: 1fr 30%; gap: 1rem; min-height: 11rem; }
.editor .pattern small { display: block; margin-bottom: 0.4rem; line-height: 1.3; }
.editor #keep-hint { font-size: 0.85rem; }
.editor footer .row { --gap: 0.5rem; justify-content: end; }
.editor .metal { flex: 1; }
.editor button .swatch { margin: 0; }
.preview { display: flex; flex-direction: column-reverse; overflow: hidden; border: 1px solid var(--border); border-radius: 4px; }
.preview .swatch { flex: 1; width: 100%; margin: 0; border-radius: 0; box-shadow: none; }

/* On a phone the panel goes below, and the page scrolls down to it. */
@media (max-width: 50rem) {
  main { grid-template: "bench" min(52dvh, 105vw) "section" 5.5rem "toolbar" auto "panel" auto / minmax(0, 1fr); height: auto; }
  aside { border-left: none; }
  /* A phone widens the page to hold a toolbar that doesn't fit, so this goes by the screen. */
  .toasts { --toasts-inset: 0 max(0.5rem, 100% - 100vw + 0.5rem) auto 0.5rem; --room: calc(min(52dvh, 105vw) + 5.5rem); }
  .caption { font-size: 0.8rem; }
  .waiting { padding-inline: 0.6rem; font-size: 0.7rem; }
  .toolbar { column-gap: 0.5rem; }
  .toolbar button { width: 3.1rem; }
  .editor footer button { padding-inline: 0.45rem; }
}

/* Where there's no room for the stop in the jobs' row, it goes just above them, long enough for a finger. */
@media (max-width: 28.5rem) {
  .toolbar .chores { display: contents; }
  .toolbar .chores button { flex: 1 0 2.6rem; }
  .toolbar .stop { width: calc(100% - 6.5rem); }
}
