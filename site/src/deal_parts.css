/* A column for each name keeps the first on the left, even when they wrap. */
.move { display: inline-grid; grid-auto-flow: column; align-items: center; gap: 0.3em }
