.clock {
  --drift-time: 0.9s;
  --drift-easing: cubic-bezier(0.16, 1, 0.3, 1);
  display: block;
  width: 100%;
  overflow: visible;
  border-radius: 2rem;
  cursor: crosshair;
  touch-action: none;
  user-select: none;
  -webkit-user-select: none;
  -webkit-tap-highlight-color: transparent;
}

.aiming { --drift-time: 0.2s }
.solved { --works: running; --drift-time: 2.2s; cursor: default; touch-action: auto }
.clock:focus:not(:focus-visible) { outline: none }
