@import "stet/look";

@palette { color: #5cb8c4; gray: cool }

:root {
  --serif: "Iowan Old Style", Palatino, Georgia, serif;
  --ink: #081a28;
  --sea: #0c2538;
  --mist: #c4d8df;
  --paper: #f4ead2;
}

body { margin: 0; background: var(--ink); }
main { display: grid; grid-template: "panel map" minmax(240px, 1fr) "panel tools" auto / 21.5rem 1fr; height: 100dvh; min-height: min-content; background: var(--sea); }

.map { grid-area: map; position: relative; min-height: 0; }
.map canvas { position: absolute; inset: 0; width: 100%; height: 100%; touch-action: none; cursor: crosshair; }
.map canvas:focus-visible { outline-offset: -3px; }
.map .keys { display: none; position: absolute; inset: 0.6rem 1rem auto; margin: 0; text-align: center; color: var(--mist); pointer-events: none; }
.map canvas:focus-visible + .keys { display: block; }
.map .alert { position: absolute; inset: 1rem 1rem auto; }

.toolbar { grid-area: tools; display: flex; flex-wrap: wrap; justify-content: center; gap: 0.5rem; padding: 0 0.75rem 0.9rem; }
.toolbar .hint { flex-basis: 100%; margin: 0; text-align: center; font: italic 1rem var(--serif); color: var(--mist); }
.toolbar .segmented { max-width: 100%; flex-wrap: wrap; justify-content: center; background: var(--ink); }
.toolbar .flip { flex: none; align-self: center; }
.toolbar button { color: var(--mist); }
.toolbar [aria-pressed="true"] { background: var(--paper); color: var(--ink); }
.island { display: flex; align-items: center; gap: 0.4rem; color: var(--mist); }
.island input { width: 5.5rem; }
.has-no-lesson :is(.when, .island) { visibility: hidden; }
.opening { width: 20rem; }
.opening progress { width: 100%; margin-block: 0.5rem 1rem; }
.renaming { width: 24rem; }
.toasts { --toasts-inset: 1rem 1rem auto auto; }

@media (max-width: 56rem), (max-height: 30rem) {
  main { grid-template: "map" min(80vw, 75dvh) "tools" auto "panel" 1fr / 100%; height: auto; min-height: 100dvh; }
  .toolbar .segmented:not(.flip) { flex: 1 1 20rem; }
  .toolbar :is(.flip, .island) button { min-width: 4.5rem; min-height: 2.5rem; }
  .toolbar button { flex-direction: column; gap: 0.15rem; padding: 0.4rem 0.25rem; font-size: 0.72rem; }
}

/* The map has to be 320 pixels wide to be 240 high, which leaves no room for a scroll bar. */
@media (max-width: 340px) { html { scrollbar-width: none; } }
