header { display: flex; align-items: center; gap: 0.1rem }
h1 { margin: 0 auto 0 0; font-size: clamp(1.2rem, 5.5vw, 1.75rem) }
button { font-size: 1.1rem }
