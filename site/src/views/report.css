.headline { display: flex; flex-wrap: wrap; align-items: center; justify-content: space-between; gap: 1rem; padding-block: 1rem; border-block: 1px solid var(--border) }
h2 { margin: 0; outline: none; font: 700 clamp(1.5rem, 3.4vw, 2.5rem) / 1.2 var(--font-heading); scroll-margin-top: 12rem }
p { display: flex; align-items: center; gap: 0.75rem; margin: 0.4rem 0 0; --star-size: 1.6rem }
.blame { flex-basis: 100%; min-height: 2.25rem; margin: -0.5rem 0 0 }

@media (width < 36rem) {
  .blame { min-height: 3lh }
}
