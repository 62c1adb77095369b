.town-map { display: block; width: 100%; border-radius: var(--picture-radius); user-select: none }

text { font-size: 14px; font-weight: 700; text-anchor: middle; dominant-baseline: central; fill: #fff }

.sign { fill: #fffaf0; stroke: var(--pine); stroke-width: 2.5 }
.queue text, .yellow text { fill: var(--ink) }
.long .sign { fill: var(--signal); stroke: #fffaf0 }
.long text { fill: #fff }

.you path { fill: var(--ink) }
.you.holding path { fill: var(--signal) }

@container (width < 32rem) {
  text { font-size: 19px }
  .sign { r: 16px }
}
