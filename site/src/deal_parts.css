/* A column for each name keeps the first on the left, even when they wrap. */
.move { display: inline-grid; grid-auto-flow: column; align-items: center; gap: 0.3em }
.end-of-move { display: grid; grid-column: span 2; grid-template-columns: subgrid; align-items: center }

/* A table's cell may be too narrow for both, so there the arrow and its name can go below. */
:global(td) .move { display: inline-flex; flex-wrap: wrap; row-gap: 0 }
:global(td) .end-of-move { display: flex; gap: 0.3em }
