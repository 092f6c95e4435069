.shine { stop-color: var(--case-shine) }
.body { stop-color: var(--case-body) }
.shade { stop-color: var(--case-shade) }

.bezel, .crown rect { fill: url(#metal); stroke: #0007; stroke-width: 3 }
.crown { display: var(--crown, none) }
.crown path { stroke: #0005; stroke-width: 4 }
.well { fill: #0c0a08; stroke: var(--case-trim); stroke-width: 10 }

.ornament {
  fill: none;
  stroke: var(--ornament-color);
  stroke-width: var(--ornament-width);
  stroke-dasharray: var(--ornament-dashes);
  stroke-linecap: var(--ornament-ends, butt);
}

.wheel {
  fill: none;
  stroke: #6d5426;
  animation: turn linear infinite;
  animation-play-state: var(--works, paused);
}

.wheel.reversed { stroke: #4d3c1d; animation-direction: reverse }
.teeth { stroke-width: 20; stroke-dasharray: 1 1 }
.band { stroke-width: 22 }
.spoke { stroke-width: 14 }
.hub { fill: #7c1f2b; stroke-width: 12 }

@keyframes turn { to { rotate: 360deg } }

@media (prefers-reduced-motion: reduce) {
  .wheel { animation: none }
}
