button.hold {
  display: grid;
  place-content: center;
  gap: 0.15rem;
  width: 100%;
  min-height: clamp(4.25rem, 9vw, 6.5rem);
  margin-bottom: 6px;
  border-radius: var(--picture-radius);
  background: var(--pine);
  box-shadow: 0 6px 0 #123a32;
  color: #fff;
  text-align: center;
  touch-action: none;
  -webkit-user-select: none;
  user-select: none;
}
button.hold strong { font: 700 clamp(1.3rem, 3vw, 1.7rem) / 1.2 var(--font-heading) }
button.hold small { color: inherit; opacity: 0.85 }
button.hold[aria-pressed="true"] { background: var(--signal); box-shadow: 0 1px 0 #7c1d12; translate: 0 5px }

.gauge { display: grid; gap: 0.4rem }
.advice { margin: 0 0 0.6rem; font-size: 1.15rem; font-weight: 700 }
.gaps { display: flex; justify-content: space-between; margin: 0; font-size: 0.85rem; color: var(--muted-foreground); font-variant-numeric: tabular-nums }

.zones { position: relative; display: flex; color: var(--ink); font-size: 0.85rem; font-weight: 700; line-height: 2rem; text-align: center }
.zones span:nth-child(1) { background: #f0cdc2; border-radius: 1rem 0 0 1rem }
.zones span:nth-child(2) { background: #b4d9ac }
.zones span:nth-child(3) { background: #efdfb4; border-radius: 0 1rem 1rem 0 }
.zones.here.hold span:nth-child(1) { background: var(--signal); color: #fff }
.zones.here.send span:nth-child(2) { background: #23804b; color: #fff }
.zones.here.overdue span:nth-child(3) { background: #f2b632 }

/* The needle points down at the zones from above, so that it never crosses their words. */
.needle { position: absolute; bottom: 100%; width: 22px; height: 15px; translate: -50%; background: currentColor; clip-path: polygon(0 0, 100% 0, 100% 35%, 50% 100%, 0 35%) }

/* A high-contrast theme paints over any background that isn't one of its own colors. */
@media (forced-colors: active) {
  .zones span { outline: 2px solid CanvasText; outline-offset: -1px }
  .needle { forced-color-adjust: none; background: CanvasText }
}
