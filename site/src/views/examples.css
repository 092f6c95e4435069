.examples {
  display: flex;
  flex-wrap: wrap;
  gap: 0.5rem;
  margin-block: 0.5rem;
}
figure { flex: 1; margin: 0; text-align: center }
figcaption { margin-top: 0.5rem; color: var(--muted-foreground); font-size: 0.85rem }
figcaption b { color: var(--brass); white-space: nowrap }

.halves {
  display: flex;
  justify-content: center;
  color: #1f1812;
  font: 700 1.9rem / 1.9 var(--font-heading);
}
.halves span { padding-inline: 0.55rem }

.halves :first-child {
  background: #f7ecd0;
  rotate: -4deg;
  clip-path: polygon(0 0, 100% 0, calc(100% - 6px) 35%, 100% 60%, calc(100% - 5px) 100%, 0 100%);
}

.halves :last-child {
  background: #d3e4ee;
  rotate: 4deg;
  clip-path: polygon(6px 0, 100% 0, 100% 100%, 1px 100%, 6px 60%, 0 35%);
}
