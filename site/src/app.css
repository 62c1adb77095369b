main, .screen { display: grid; grid-template-columns: minmax(0, 1fr); gap: 1rem; margin: 0; padding: 0 }

/* The pictures grow with the width, so a short window gets a narrower page. */
main { max-width: clamp(66rem, (100dvh - 13.5rem) * 2.7, 92rem); margin-inline: auto; padding: 1rem 1.5rem }
header { display: flex; flex-wrap: wrap; align-items: center; gap: 0.5rem; min-height: 3.25rem }
h1 { display: flex; flex: 1; align-items: center; gap: 0.4em; margin: 0; font-size: 1.9rem; white-space: nowrap }
h1 img { width: 1.3em }

@media (width < 52rem) {
  main, .screen { gap: 0.5rem }
  main { padding: 0.25rem 0.75rem 1rem }
  h1 { font-size: 1.1rem }
}
