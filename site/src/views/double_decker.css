text { font-size: 12px; font-weight: 700; letter-spacing: 0.15em; text-anchor: middle; fill: var(--ink) }

.eyes, .features { fill: none; stroke: var(--ink); stroke-width: 1.2; stroke-linecap: round }
.eyes { stroke-width: 2.2 }
.face circle { transition: fill 0.8s }
.face.cross circle { fill: #ee9572 }
.face.furious circle { fill: #ef5b45 }

@media (prefers-reduced-motion: no-preference) {
  .furious { animation: seethe 0.12s alternate infinite }
}

@keyframes seethe { to { translate: 0 -1.5px } }
