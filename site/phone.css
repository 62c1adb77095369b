/* How a phone lays out the street, before play and during it. That takes in the parts of several
   views. What one view does by itself in a narrow window, as the report's do, is in its own sheet.
   A phone is any window that's too narrow for the desktop's layout, or too short for it and not as
   wide as a laptop. */
@media (width < 52rem), (width < 75rem) and (height < 38rem) {
  /* During play the page is just one screen high, and the pictures get what the rest leaves. */
  main.at-work {
    height: 100svh;
    gap: 0.4rem 0.75rem;
    padding: 0.25rem 0.75rem 0.5rem;

    .screen, .street { display: contents }
    h1, .total { display: none }
    header { grid-area: buttons; min-height: 0 }
    .timeline { grid-area: timeline; row-gap: 0.65rem; font-size: 0.875rem }
    .upset.now { scale: none }
    .map { grid-area: map; --shape: 760 / 490 }
    .scene { --shape: 560 / 290 }
    .map, .scene { container-type: size; display: grid; place-items: center }
    .picture { width: min(100cqw, 100cqh * var(--shape)) }
    .tally { font-size: 18px }

    .score { grid-area: score; display: block; align-self: center }
    .balance { justify-content: start; align-items: baseline; column-gap: 0.4rem; text-align: start }
    .balance strong { font-size: 1.15rem }
    .balance small { font-size: 0.8rem }

    .controls { position: static; gap: 0.4rem }
    .gauge { gap: 0.15rem; line-height: 1.25 }
    .advice { margin-bottom: 0.85rem; font-size: 1rem }
    .zones { line-height: 1.6rem }
    .gaps { font-size: 0.75rem }

    /* The button doesn't sink when it's pressed, so that it stays just where the thumb is. */
    #hold { gap: 0; height: clamp(3.25rem, 10svh, 6.5rem); min-height: 0; padding-block: 0; translate: none }
    #hold strong { font-size: 1.3rem }

    @media (orientation: portrait) {
      /* These shares of the height make the two pictures about as wide as each other. */
      grid-template: "score buttons" auto "timeline timeline" auto "map map" 5fr "scene scene" 4fr "controls controls" auto / minmax(0, 1fr) auto;
      max-width: 36rem;

      .desk { display: contents }
      .scene { grid-area: scene }
      .controls { grid-area: controls }
      .balance { grid-template-columns: auto auto }
      .balance small:last-child { grid-column: span 2 }
    }

    @media (orientation: landscape) {
      grid-template: "timeline timeline buttons" auto "map desk desk" 1fr "score desk desk" auto / 49% minmax(0, 1fr) auto;

      .desk { grid-area: desk; grid-template: 1fr auto / minmax(0, 1fr); gap: 0.4rem }
      .balance { display: flex; flex-wrap: wrap }
      .balance small:last-child { margin-inline-start: auto }
    }
  }

  /* Before play the page may scroll, but "Start the day" waits at the bottom of the first screen. */
  main:has(.before-work) {
    .briefing { gap: 0.4rem }
    .briefing h2 { font-size: 1.15rem }
    .briefing p { font-size: 0.9rem; line-height: 1.35 }
    .briefing footer { display: contents }
    #start { position: sticky; bottom: 0.5rem }

    @media (orientation: portrait) {
      .street { display: flex; flex-direction: column; align-items: stretch; gap: 0.6rem; width: min(100%, 34rem); margin-inline: auto }
      .desk { display: contents }
      .map { order: 1 }
    }

    @media (orientation: landscape) {
      gap: 0.25rem;
      padding-top: 0.25rem;

      h1 { font-size: 1.1rem }
      .week { flex-basis: auto; order: 0 }
      .street { grid-template: "map briefing" auto "scene briefing" 1fr "score score" auto / minmax(0, 2fr) minmax(0, 3fr); gap: 0.75rem }
      .desk { display: contents }
      .map { grid-area: map }
      .scene { grid-area: scene }
      .briefing { grid-area: briefing }
      .score { grid-area: score }
    }
  }
}
