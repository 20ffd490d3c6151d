@import "stet/look";

@palette { color: #5cb8c4; gray: cool }

:root { --serif: "Iowan Old Style", Palatino, Georgia, serif; --ink: #081a28; --paper: #f4ead2; }
body { margin: 0; background: #0c2538; }
main { display: grid; grid-template-rows: 1fr auto; height: 100dvh; background: none; }

.map { position: relative; min-height: 0; }
.map canvas { position: absolute; inset: 0; width: 100%; height: 100%; touch-action: none; cursor: crosshair; }
.map .alert { position: absolute; inset: 1rem 1rem auto; }

.toolbar { display: flex; flex-wrap: wrap; justify-content: center; gap: 0.5rem; padding: 0 0.75rem 0.9rem; }
.toolbar .hint { flex-basis: 100%; margin: 0; text-align: center; font: italic 1rem var(--serif); color: #c4d8df; }
.toolbar .segmented { background: var(--ink); }
.toolbar [aria-pressed="true"] { background: var(--paper); color: var(--ink); }
.toasts { --toasts-inset: 1rem 1rem auto auto; }
