.notch { fill: var(--notch, #f3e6c4); stroke: #0009; stroke-width: 1.5 }

.aimed, .score { fill: none; stroke: #d9541e; stroke-width: 5; stroke-linejoin: round }
.loose, .refused { stroke-dasharray: 12 10 }
.refused { stroke: #b3122b }
.blade { fill: #f0733a; stroke: #2a1206; stroke-width: 3; stroke-linejoin: round }

.pin { cursor: grab }
.pin path { stroke: #fff4dc; stroke-width: 5 }
.pin circle { fill: #d9541e; stroke: #fff4dc; stroke-width: 5 }
.pin:hover circle { fill: #ff8a50 }

.traced {
  fill: none;
  stroke: #1668c9;
  stroke-width: 7;
  stroke-linecap: round;
  stroke-dasharray: 0 15;
}
.star { fill: #1f7ae6; stroke: #fff; stroke-width: 3; stroke-linejoin: round }

/* The hints keep pace with the shards. */
@media (prefers-reduced-motion: no-preference) {
  .traced { transition: d var(--drift-time) var(--drift-easing) }
  .split { transition: translate var(--drift-time) var(--drift-easing) }
}

/* With no cracks left, only the keyboard needs a cursor, to choose an end to move. */
.spent { display: none }
:global(.clock:focus-visible) .spent { display: inline }
