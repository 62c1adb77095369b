.stars { flex: none; width: auto; height: var(--star-size, 0.75rem) }
path { fill: #8885 }
.earned { fill: #e5a00d }
