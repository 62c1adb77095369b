.figures { display: grid; grid-template-columns: minmax(0, 9fr) minmax(0, 4fr); gap: 1rem 1.5rem; margin-block: 1rem }
p { margin: 0.5rem 0; line-height: 1.6 }

@media (width < 52rem) {
  .figures { grid-template-columns: minmax(0, 1fr) }
}
