.tools { display: grid; grid-template-columns: repeat(6, minmax(0, 1fr)); gap: 0.5rem }
button { grid-column: span 2; min-height: 2.5rem; padding-inline: 0.4rem; white-space: nowrap }
.half { grid-column: span 3 }
