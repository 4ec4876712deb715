@import "stet/look";
@palette { color: #d98a52; gray: cool }

:root { color-scheme: dark; }
html, body { height: 100%; margin: 0; }

main { display: grid; height: 100dvh; }

.bench { position: relative; min-height: 0; }
.bench canvas { position: absolute; inset: 0; width: 100%; height: 100%; touch-action: none; cursor: crosshair; }
.notice { position: absolute; inset: 45% 0 auto; text-align: center; }
