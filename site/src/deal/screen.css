.deal-body { display: grid; align-items: start; gap: 2rem 3rem; margin-top: 2rem }
.deal-body > * { min-width: 0; margin: 0 }

@media (min-width: 56rem) {
  .deal-body { grid-template-columns: 3fr 2fr }
}
