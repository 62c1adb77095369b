.replay { --chart-left: 4.75rem; --chart-right: 0.9rem }
.charts { display: grid; grid-template-rows: 16rem 16rem 11rem; gap: 0.75rem }
