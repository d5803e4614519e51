.bars { display: grid; grid-template-columns: auto 1fr; gap: 0 1rem }
.bars dt { grid-row: span 2; margin: 0; color: inherit; font-weight: 500 }
.bars dd { display: flex; align-items: center; gap: 0.5rem; margin: 0; font-size: 0.8125rem; white-space: nowrap }
.bars dd + dd { margin-bottom: 0.625rem }
.bars .rung { flex: 0 1 auto; min-width: 2px; height: 0.875rem }
