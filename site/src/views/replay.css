.replay {
  --chart-left: 4.75rem;
  --chart-right: 0.9rem;

  /* This is the height of a map and its caption, which the chart beside it matches. */
  --town-height: calc((100cqw - 1.5rem) * 4 / 13 * 490 / 760 + 1lh + 0.7rem);

  container-type: inline-size;
  display: grid;
  grid-template-columns: minmax(0, 9fr) minmax(0, 4fr);
  gap: 0.75rem 1.5rem;
}

.key { align-self: center; margin: 0 }

.charts, .towns { position: relative; display: grid; grid-template-rows: var(--town-height) var(--town-height) 11rem; gap: 0.75rem }

figure { margin: 0; container-type: inline-size; scroll-margin-block: 0.5rem }
figcaption { margin-block: 0.2rem 0.5rem }
.readout { display: grid; place-content: center; margin: 0; text-align: center }
.readout strong { font-size: 2rem; font-variant-numeric: tabular-nums }

/* The maps stay beside the table, to show the moment of the row that's picked. */
@media (width >= 52rem) {
  .towns { position: sticky; top: 0.5rem; grid-row: span 2; align-self: start }
}

@media (width < 52rem) {
  .replay { display: flex; flex-direction: column }
  figure { scroll-margin-top: 4.5rem }
  .charts { grid-template-rows: 16rem 16rem 11rem }
  .towns { grid-template: none / repeat(auto-fit, minmax(15rem, 1fr)) }
}
