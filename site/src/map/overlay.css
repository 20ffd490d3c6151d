svg { position: absolute; inset: 0; width: 100%; height: 100%; pointer-events: none; user-select: none; text-anchor: middle; }

.name { font: italic 600 4.3px var(--serif); letter-spacing: 0.15px; white-space: pre; unicode-bidi: plaintext; transition: translate 1.5s; }
.name { fill: #10263a; stroke: #fff8e6a0; stroke-width: 0.7; stroke-linejoin: round; paint-order: stroke; }
.still .name { transition: none; }

.note { font: 4px var(--font-sans); fill: var(--mist); stroke: var(--sea); stroke-width: 0.6; paint-order: stroke; }
.spoil { font-style: italic; text-anchor: start; }
.ruler { fill: none; stroke: var(--mist); stroke-width: 0.45; }

.marker { fill: var(--paper); stroke: var(--ink); stroke-width: 0.3; }
.count { font: 700 2.6px var(--font-sans); fill: var(--ink); }

.pulse { fill: none; stroke: white; stroke-width: 0.7; opacity: 0; animation: pulse 1.2s ease-out 3; }
@keyframes pulse { from { scale: 0.05; opacity: 1; } }
@media (prefers-reduced-motion: reduce) { .pulse { animation: none; } }

@media (max-width: 36rem) {
  .name, .note { font-size: 6.5px; }
  .marker, .count { scale: 1.9; }
}
