.help { width: min(36rem, 100vw - 1.5rem); max-width: none }
h2 { font-family: var(--font-heading); font-size: 1.6rem; outline: none }
ul { display: grid; gap: 0.35rem; margin: 0; padding-left: 1.2rem }
li { margin: 0 }
