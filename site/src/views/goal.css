h2 { margin: 0; font-size: 1.45rem; font-weight: 400; line-height: 1.2 }
h2 b { color: var(--brass) }
p { margin: 0.4rem 0 0; color: var(--muted-foreground); line-height: 1.45 }
p b { color: var(--foreground) }

@media (width < 30rem) {
  h2 { font-size: 1.25rem }
  p { font-size: 0.875rem }
}
