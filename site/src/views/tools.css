/* There are three to a row, and then two, unless their labels need more room than that. */
.tools { display: flex; flex-wrap: wrap; gap: 0.5rem }

button {
  flex: 1 1 25%;
  gap: 0.35rem;
  min-width: max-content;
  min-height: 2.5rem;
  padding-inline: 0.3rem;
}

.half { flex-basis: 40% }
