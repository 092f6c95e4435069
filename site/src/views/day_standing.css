.standing { margin: 0; color: var(--brass); line-height: 1.35 }
.won { color: var(--jade) }
