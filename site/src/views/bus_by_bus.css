.bus-by-bus { margin-top: 0.5rem }
h3 { margin: 0; font: 700 1.1rem var(--font-heading) }
p { margin: 0.5rem 0; line-height: 1.6 }

.visits { margin-inline: 0; padding-inline: 0 }
.visits :global(:is(th, td):first-child) { padding-inline-start: 0.75rem }
.visits :global(:is(th, td):last-child) { padding-inline-end: 0.75rem }
.visits :global(:is(th, td):nth-child(-n + 2)) { text-align: start }
.visit:has([aria-current="true"]) { outline: 2px solid var(--primary-text); outline-offset: -2px }

/* On a phone, the replay's slider stays at the top of the screen. */
button { scroll-margin-top: 4.5rem }

.swatch { display: inline-block; width: 0.7em; height: 0.7em; margin-inline-end: 0.4em; border-radius: 50% }
.costliest { --row-background: color-mix(in srgb, var(--loss) 14%, var(--card)); font-weight: 700 }
.sum > * { color: inherit; font: inherit; font-weight: 700 }
.sum td { text-align: end }
