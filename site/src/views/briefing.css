.briefing { display: grid; gap: 0.6rem }
h2, p { margin: 0 }
h2 { font: 700 1.35rem var(--font-heading) }
p { font-size: 1rem }
footer { display: flex; flex-wrap: wrap; align-items: center; gap: 0.75rem 1.25rem; margin-top: 0.4rem }
#start { flex: 1 0 10rem; height: 3.25rem; border-radius: var(--picture-radius); font: 700 1.15rem var(--font-heading) }

/* On a small tablet, the words can push "Start the day" off the first screen. */
@media (width < 75rem) {
  footer { position: sticky; bottom: 0; background: var(--paper) }
}
