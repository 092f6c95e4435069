footer {
  display: flex;
  align-items: center;
  flex-wrap: wrap;
  gap: 0 0.4rem;
  color: var(--muted-foreground);
  font-size: 0.85rem;
}

p {
  display: flex;
  align-items: center;
  flex-wrap: wrap;
  gap: 0.2rem 0.5rem;
  width: 100%;
  min-height: 1.6rem;
  margin: 0;
}

.dial-name { color: var(--foreground) }
.todays { color: var(--brass); font-weight: 400 }
button { margin-left: auto }
