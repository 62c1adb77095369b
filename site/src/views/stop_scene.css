.stop-scene { display: block; width: 100%; border-radius: var(--picture-radius); user-select: none }

.shop-0 { fill: #e3cdb4 }
.shop-1 { fill: #c5d3c6 }
.shop-2 { fill: #dcc4c0 }

/* The rules move in whole steps, which are far apart at this scale. */
.passing-bus { transition: translate 0.16s linear }
.queuer { transition: translate 0.25s }

.arm { rotate: -55deg; transition: rotate 0.12s }
.arm circle { fill: #3fa56b; stroke: #fffaf0; stroke-width: 3 }
.arm.raised { rotate: 58deg }
.arm.raised circle { fill: var(--signal) }

.grumble path { fill: #fffdf8; stroke: var(--ink); stroke-width: 1.5 }
.grumble text { text-anchor: middle; font-variant-numeric: tabular-nums }
.remark { font-size: 19px; font-weight: 700; fill: var(--ink) }
.tally { font-size: 15px; fill: var(--signal) }
