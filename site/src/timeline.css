.timeline { flex: 1 1 calc(100% - 12rem); display: grid; grid-template-columns: 1fr auto; align-items: center; gap: 0 0.75rem; }
.timeline { --thumb: 1.1rem; --captures: var(--paper); --acts: #ff9f5a; color: var(--mist); font-variant-numeric: tabular-nums; }
p { margin: 0; font-size: 0.8rem; }
[aria-busy="true"] .when { opacity: 0.6; }

/* The thumb's middle stops half its width from each end, so the marks do too. */
.track { grid-column: 1 / -1; position: relative; height: 2rem; }
svg { position: absolute; inset: 0 calc(var(--thumb) / 2); width: calc(100% - var(--thumb)); height: 100%; overflow: visible; }
path { stroke-width: 2px; vector-effect: non-scaling-stroke; }
.capture-marks { stroke: var(--captures); }
.act-marks { stroke: var(--acts); }

input { position: absolute; inset: 0; width: 100%; height: 100%; margin: 0; padding: 0; appearance: none; cursor: pointer; touch-action: pan-y; }
input::-webkit-slider-thumb { appearance: none; width: var(--thumb); height: var(--thumb); border-radius: 50%; background: #5cb8c4; }
input::-moz-range-thumb { width: var(--thumb); height: var(--thumb); border: 0; border-radius: 50%; background: #5cb8c4; }

.legend span::before { content: ""; display: inline-block; width: 2px; height: 0.65em; margin: 0 0.35em 0 0.9em; }
.of-captures::before { background: var(--captures); }
.of-acts::before { background: var(--acts); }

@media (max-width: 36rem) { .timeline { flex-basis: 100%; } }
