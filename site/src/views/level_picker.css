.levels { display: grid; grid-template-columns: repeat(4, minmax(0, 1fr)); width: 100% }
button { min-height: 2.2rem; padding-inline: 0.2rem }
button[aria-pressed="true"] { color: var(--brass) }

@media (width < 20rem) {
  .levels { grid-template-columns: repeat(2, minmax(0, 1fr)) }
}
