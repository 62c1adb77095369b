.timeline { display: grid; grid-template-columns: 7rem 1fr 13.5rem; align-items: center; gap: 0.9rem 1rem }
p { margin: 0; white-space: nowrap }
.clock { font: 700 1.75rem/1.2 var(--font-heading); font-variant-numeric: lining-nums tabular-nums }
.clock small { font: 0.9rem var(--font-sans) }
.news { text-align: end; color: var(--muted-foreground) }
.news.now { color: var(--loss); font-weight: 700 }

.track { position: relative; height: 8px; border-radius: 4px; background: #998a6640 }
.elapsed { height: 100%; border-radius: inherit; background: var(--gain) }

.upset { position: absolute; top: 50%; translate: -50% -50%; transition: scale 0.2s }
.upset-badge { display: grid; place-items: center; width: 1.7rem; height: 1.7rem; border: 1.5px solid; border-radius: 50%; background: #fffaf0; color: var(--ink) }
.past .upset-badge { color: #9a9684 }
.upset.now { scale: 1.3 }
.now .upset-badge { background: var(--signal); color: #fff }

@media (width < 52rem) {
  .timeline { grid-template-columns: auto 1fr; margin-bottom: 0.5rem }
  .clock { font-size: 1.3rem }
  .track { grid-area: 2 / 1 / 3 / 3 }
}

@media (forced-colors: active) {
  .track { outline: 1px solid CanvasText }
  .elapsed { forced-color-adjust: none; background: CanvasText }
}
