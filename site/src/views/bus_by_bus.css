.bus-by-bus { container-type: inline-size; margin-top: 0.5rem }
h3 { margin: 0; font: 700 1.1rem var(--font-heading) }
p { margin: 0.5rem 0; line-height: 1.6 }

/* The button stays where it is when its words change, or those beside it. */
.length { display: flex; align-items: baseline; gap: 0.75rem; margin-block: 0.5rem }
.length p { flex: 1; margin: 0; line-height: inherit }
.length button { flex: 0 0 8em }

.visits { margin-inline: 0; padding-inline: 0 }
.visits :global(:is(th, td):first-child) { padding-inline-start: 0.75rem }
.visits :global(:is(th, td):last-child) { padding-inline-end: 0.75rem; text-align: end }
.visits :global(tr:not(.others, .sum) > :nth-child(-n + 2)) { text-align: start }
.visit:has([aria-current="true"]) { outline: 2px solid var(--primary-text); outline-offset: -2px }
.costliest > :global(td) { background: color-mix(in srgb, var(--loss) 14%, transparent); font-weight: 700 }
.swatch { display: inline-block; width: 0.7em; height: 0.7em; margin-inline-end: 0.4em; border-radius: 50% }
:is(.others, .sum) > * { position: static; box-shadow: none; color: inherit; font: inherit }
:is(.others, .sum) td { text-align: end }
.others > * { border-bottom: 1px solid var(--border) }
.sum > * { border: 0; font-weight: 700 }

@media (forced-colors: active) {
  .swatch { forced-color-adjust: none; border: 1px solid CanvasText }
}

/* On a phone, the replay's slider stays at the top of the screen. */
button { scroll-margin-top: 4.5rem }

/* Six columns have to fit, so the headings wrap, and then the buttons. */
.visits :global(thead *) { white-space: normal }

@container (width < 38rem) {
  .visits { font-size: 0.8125rem }
  .visits :global(:is(th, td)) { padding-inline: 0.15rem }
  .visits :global(thead *) { font-size: 0.6875rem }
  .visits :global(:is(th, td):first-child) { padding-inline-start: 0.4rem }
  .visits :global(:is(th, td):last-child) { width: 4.75rem; padding-inline: 0.3rem }
  .visits :global(.try-again) { min-width: 0; height: auto; padding: 0.2rem; font-size: 0.75rem; line-height: 1.2; white-space: normal }
  .sum th { white-space: normal }
}
