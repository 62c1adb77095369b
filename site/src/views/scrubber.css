.scrubber { display: flex; align-items: center; gap: 0.75rem; font-variant-numeric: tabular-nums }
.scrubber button { flex: 0 0 6.25rem }

@media (width < 52rem) {
  .scrubber { position: sticky; top: 0; z-index: 2; padding-block: 0.5rem; background: var(--paper) }
}
