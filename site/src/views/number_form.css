form {
  display: grid;
  grid-template-columns: minmax(0, 2fr) minmax(0, 1fr) auto;
  align-items: end;
  gap: 0.5rem;
}

p { grid-column: 1 / -1; margin: 0; font-size: 0.875rem }
button { align-self: end }

@media (width < 28rem) {
  form { grid-template-columns: minmax(0, 1fr) auto }
  label:first-child { grid-column: 1 / -1 }
}
