.columns { --column-width: 20rem }

.bars { display: grid; grid-template-columns: fit-content(30%) minmax(0, 1fr); gap: 0 1rem }
.bars dt { grid-row: span 2; margin: 0 0 0.625rem; color: inherit; font-weight: 500 }
.bars dd { display: flex; align-items: center; gap: 1ch; margin: 0; font-size: 0.8125rem; white-space: nowrap }
.bars dd + dd { margin-bottom: 0.625rem }
.bars .rung { flex: none; min-width: 2px; height: 0.875rem }
