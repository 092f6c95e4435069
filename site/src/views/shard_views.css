.drifting { transition: translate var(--drift-time) var(--drift-easing) }

/* A shard that has just appeared starts from its place in the face. */
@starting-style {
  .drifting { translate: 0 0 !important }
}

.shadow { fill: #0007; translate: 5px 15px }
.underside { fill: #a8916a; translate: 2px 7px }
.enamel { fill: var(--tint); transition: fill 0.4s }
.whole .enamel { fill: #f8f1e0 }
.edge { fill: none; stroke: #3a2c1c; stroke-width: 2; stroke-linejoin: round }

.engraving { fill: none; stroke: #2c2218; stroke-width: 2 }
.glaze { fill: url(#glaze); stroke: none }
.minutes { stroke-width: 20; stroke-dasharray: 0.05 0.95; stroke-dashoffset: 0.025 }
.hours { stroke-width: 20; stroke-dasharray: 0.04 0.96; stroke-dashoffset: 0.02 }
.faint { stroke: #2c221830 }

.letter { fill: #1f1812 }

text {
  font-family: var(--font-heading);
  font-variant-numeric: lining-nums;
  text-anchor: middle;
  dominant-baseline: central;
}

.label { pointer-events: none }
.value { fill: #8c2f1e; font-size: 31px; font-weight: 600 }

/* drawing/text_sizes.stet rests on the font sizes of a sum, a total and a tag. */
.sum { fill: #4d3f30; font-size: 28px }
.total { fill: #1f1812; font-size: 68px; font-weight: 700 }
.on-target .total { fill: #11693a; text-decoration: underline double 2px }

.string path { stroke: #2a2119; stroke-width: 6 }
.string .casing { stroke: #f8f1e0; stroke-width: 11 }
.tag rect, .string circle { fill: #2a2119; stroke: #f8f1e0; stroke-width: 2 }
.tag text { fill: #f8f1e0; font-size: 30px; font-weight: 700 }
.on-target .tag rect { fill: #11693a }

@media (width < 30rem) {
  .value { font-size: 37px }
  .sum { font-weight: 600 }
}

@media (prefers-reduced-motion: reduce) {
  .drifting { transition: none }
}
