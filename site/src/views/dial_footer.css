footer {
  display: flex;
  align-items: center;
  flex-wrap: wrap;
  gap: 0 0.4rem;
  color: var(--muted-foreground);
  font-size: 0.85rem;
}

.solved-count::before { content: "· " }
button { margin-left: auto }
