.score { display: grid; grid-template-columns: repeat(3, 1fr); gap: 0.5rem }
.total { display: flex; align-items: center; gap: 0.7rem }
svg { width: 3.75rem; flex: none }
p { display: grid; margin: 0; line-height: 1.25; white-space: nowrap }
small { color: var(--muted-foreground) }
strong { font-size: 1.4rem; font-variant-numeric: tabular-nums }
.balance { text-align: end }

@media (width < 64rem) {
  svg { width: 1.9rem }
  .total { gap: 0.3rem }
  strong { font-size: 1rem }
  small { font-size: 0.75rem }
}
