/* The replay sets the charts' margins. */
.pointing-area { position: absolute; inset: 2.8rem var(--chart-right) 1.6rem var(--chart-left); cursor: crosshair; touch-action: pan-y }
.cursor { position: absolute; inset-block: 0; border-left: 1px dashed var(--muted-foreground) }

input { flex: 1; min-width: 0 }
