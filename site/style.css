@import "stet/look";
@import "./phone.css";

@palette { color: #1f5c50; gray: warm }

:root {
  --paper: #f7f1e3;
  --font-heading: Rockwell, "Roboto Slab", Georgia, "DejaVu Serif", serif;
  --picture-radius: 14px;
  --gain: #1c7448;
  --loss: #b92f1e;

  /* The pictures keep these colors in the dark too. */
  --ink: #26303a;
  --pine: #1f5c50;
  --signal: #c23321;
}

@media (prefers-color-scheme: dark) {
  :root { --paper: #191d1c; --gain: #6fcf9b; --loss: #ff8f7d }
}

html, body { background: var(--paper) }

.gain { color: var(--gain) }
.loss { color: var(--loss) }

/* People look the same on the map and at the stop. */
.coat-0 { fill: #3f5573 }
.coat-1 { fill: #a4506b }
.coat-2 { fill: #35705f }
.coat-3 { fill: #b8682f }
.coat-4 { fill: #675595 }
.skin-0 { fill: #f3c9a5 }
.skin-1 { fill: #c98f62 }
.skin-2 { fill: #e6b48a }
.skin-3 { fill: #a06c47 }
