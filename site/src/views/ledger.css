header {
  display: flex;
  justify-content: space-between;
  gap: 1rem;
  padding-bottom: 0.4rem;
  color: var(--muted-foreground);
  font-size: 0.85rem;
}

header b { color: var(--brass); font-weight: 400 }
.cracks-left { white-space: nowrap }
ol { margin: 0; padding: 0; list-style: none }

li {
  display: grid;
  grid-template-columns: 2.9rem 1fr auto;
  align-items: center;
  gap: 0.75rem;
  margin: 0;
  padding: 0.3rem 0;
  border-top: 1px solid #ffffff17;
}

.amount, .numerals { font-family: var(--font-heading); font-variant-numeric: lining-nums }

.amount {
  padding: 0.1rem 0;
  background: var(--tint);
  color: #1f1812;
  font-size: 1.15rem;
  font-weight: 700;
  text-align: center;
  clip-path: polygon(4% 8%, 62% 0, 100% 12%, 94% 58%, 98% 94%, 40% 100%, 0 88%, 6% 48%);
}

.numerals { font-size: 1rem; line-height: 1.25 }
.verdict {
  display: flex;
  align-items: center;
  gap: 0.2rem;
  color: var(--muted-foreground);
  font-size: 0.85rem;
}
.exact { color: var(--jade) }
