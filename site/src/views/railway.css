.barrier g { rotate: -90deg; transition: rotate 0.3s }
.barrier circle { fill: var(--ink) }
.barrier.closed g { rotate: 0deg }
.barrier.closed circle { fill: #ff4a33 }
