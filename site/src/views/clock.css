.clock { display: block; width: 100%; overflow: visible }
.solved { --works: running; --drift-time: 2.2s }
