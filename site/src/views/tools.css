.tools { display: grid; grid-template-columns: repeat(3, minmax(0, 1fr)); gap: 0.5rem }
button { min-height: 2.5rem; padding-inline: 0.4rem; white-space: nowrap }
