.street { display: grid; grid-template-columns: minmax(0, 4fr) minmax(0, 3fr); gap: 1rem 1.5rem; align-items: start }
.desk { display: grid; grid-area: 1 / 2 / 3; gap: 1rem; align-self: stretch; align-content: space-between }
.controls { position: sticky; bottom: 0; display: grid; gap: 0.8rem; background: var(--paper) }

.picture { container-type: inline-size; position: relative; overflow: hidden; border-radius: var(--picture-radius) }

.rainy .picture::after {
  content: "";
  position: absolute;
  inset: -30%;
  rotate: 12deg;
  background:
    radial-gradient(1.5px 9px, #fffc, transparent) 0 0 / 47px 60px,
    radial-gradient(1.5px 7px, #fffa, transparent) 0 0 / 71px 40px,
    #35507022;
  pointer-events: none;
}

/* The whole sheet of rain slides along its own slant, which needs no repainting. Both patterns
   repeat after --fall, so it starts that much higher, and is still turned about the picture's middle. */
@media (prefers-reduced-motion: no-preference) {
  .rainy .picture::after {
    --fall: 120px;

    top: calc(-30% - var(--fall));
    transform-origin: 50% calc(50% + var(--fall) / 2);
    animation: rain 0.5s linear infinite;
  }
}

@keyframes rain { to { transform: translateY(var(--fall)) } }
