.figures { display: grid; grid-template-columns: minmax(0, 9fr) minmax(0, 4fr); gap: 1rem 1.5rem; margin-block: 1rem }
p { margin: 0.5rem 0; line-height: 1.6 }

/* The look sets a table's text flush with its sides, but this one has a background. */
.totals { margin-inline: 0; padding-inline: 0 }
.totals :global(:is(th, td):first-child) { padding-inline-start: 0.75rem; white-space: normal }
.totals :global(:is(th, td):last-child) { padding-inline-end: 0.75rem }

@media (width < 52rem) {
  .figures { grid-template-columns: minmax(0, 1fr) }
  .totals { font-size: 0.875rem }
}
