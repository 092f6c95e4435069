/* It hangs from the top, so that its controls hold still as the list grows and shrinks. */
.logbook {
  width: min(36rem, 100vw - 1.5rem);
  max-width: none;
  max-height: calc(100dvh - 2rem);
  margin-top: 1rem;
}

header { display: grid; grid-template-columns: 1fr auto auto; align-items: center; gap: 0 0.75rem }
h2 { margin: 0; font-family: var(--font-heading); font-size: 1.6rem; outline: none }
.streak { margin: 0; color: var(--muted-foreground) }
.streak b { color: var(--brass) }

.counts { display: grid; grid-template-columns: repeat(4, minmax(0, 1fr)); gap: 0.5rem }
.counts > div { padding: 0.5rem 0.6rem; border-radius: var(--radius); background: #ffffff0f }
dt, dd { margin: 0; font-size: 0.85rem }
dd { color: var(--muted-foreground) }
dd b { color: var(--brass); font-size: 1.15rem }
.logbook .row-link { color: var(--brass); text-align: start }

/* The table's edge would cut off a ring outside the button, and its column doesn't grow. */
.remove { min-width: 0; max-width: 44px; padding-inline: 0; outline-offset: -2px }

@media (width < 34rem) {
  .logbook { padding: 1rem }
  .counts { grid-template-columns: repeat(2, minmax(0, 1fr)) }
}

@media (width < 26rem) {
  header { grid-template-columns: 1fr auto }
  .streak { grid-area: 2 / 1 / auto / -1 }
}

/* The text is large for the screen, so what's round it doesn't grow too. */
@media (width < 20rem) {
  .logbook { width: calc(100% - 8px); padding-inline: 0.625rem }
}
