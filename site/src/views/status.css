/* There's always room for two lines, so that the buttons below don't move. */
.advice {
  display: flex;
  align-items: center;
  min-height: 3.9rem;
  margin: 0;
  padding: 0.5rem 0.9rem;
  border-radius: var(--radius);
  background: #ffffff0f;
  line-height: 1.35;
  transition: background 0.3s;
}

[data-tone="warning"] { background: #d9541e30; color: #ffc9ae }
[data-tone="success"] { background: #1f9d5c38; color: #b9f2d0; font-weight: 600 }
