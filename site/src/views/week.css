.week { border: 0; box-shadow: none }
.week :global([role="tab"]) { height: auto; padding: 0.4rem 0.3rem }
.day { display: grid; justify-items: center; gap: 0.15rem }

@media (width < 52rem) {
  .week { flex-basis: 100%; order: 1; justify-content: space-between }
}
