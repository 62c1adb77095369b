.place-name { font: 700 13px var(--font-sans); text-anchor: middle; fill: #3f5540 }

@container (width < 32rem) {
  .place-name { font-size: 20px }
}

@media (prefers-reduced-motion: no-preference) {
  .sails { animation: turn 16s linear infinite }
}

@keyframes turn { to { rotate: 360deg } }
