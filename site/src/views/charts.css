figure { display: grid; grid-template-rows: auto 1fr; height: 100%; margin: 0 }
figcaption { color: var(--foreground); font: 700 1.1rem var(--font-heading) }

.plot { position: relative; margin: 1.4rem var(--chart-right) 1.6rem var(--chart-left); background: var(--card); color: var(--muted-foreground); font-size: 0.75rem }
svg { position: absolute; inset: 0; width: 100%; height: 100%; overflow: visible }
path { vector-effect: non-scaling-stroke; stroke-width: 2; stroke-linejoin: round }

.level { position: absolute; inset-inline: 0; border-top: 1px solid #8883 }
.level span { position: absolute; right: calc(100% + 0.4rem); translate: 0 -50%; white-space: nowrap }
.time { position: absolute; top: calc(100% + 0.35rem); translate: -50% }

/* A marker has a tooltip, so it lies above the area that follows the pointer. */
.marker { position: absolute; z-index: 1; translate: -50% -90%; scale: 0.75; font-size: 1rem }

.bus-path { fill: none }
.upset-band { fill: #8882 }
.upset-place { fill: #8887 }
.hold-mark { stroke: var(--foreground); stroke-width: 8 }
.savings { fill-opacity: 0.25 }
