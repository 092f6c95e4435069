.hands {
  fill: #1d2f55;
  filter: drop-shadow(3px 7px 3px #0005);
  pointer-events: none;
  transition: opacity 0.4s, translate 0.4s, rotate 0.4s, visibility 0.4s;
}

.fallen {
  visibility: hidden;
  opacity: 0;
  translate: 0 160px;
  rotate: 25deg;
  transition-timing-function: ease-in;
}

circle { fill: none; stroke: #1d2f55; stroke-width: 8 }
.second-hand { stroke: #8c2f1e; stroke-width: 3 }
.arbor { fill: #d8b25c }

@media (prefers-reduced-motion: reduce) {
  .hands { transition: none }
}
