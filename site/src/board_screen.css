.rep-filter { width: auto }

/* A sum would mislead if it broke across lines, so a long one takes more of the row. */
.stats { display: flex; flex-wrap: wrap; overflow-wrap: normal }
.stats > :global(div) { flex: 1 1 9rem; min-width: min-content }

.board {
  display: grid;
  grid-auto-flow: column;
  grid-auto-columns: minmax(13rem, 1fr);
  gap: 0.75rem;
  overflow-x: auto;
}

.column {
  display: grid;
  align-content: start;
  gap: 0.5rem;
  min-height: 16rem;
  padding: 0.5rem;
  border-radius: calc(var(--radius) * 1.5);
  background: var(--muted);
}

.column > header { padding: 0.25rem 0.375rem }
.column h2, .deal h3 { font-size: 0.9375rem }
.column > header p { font-size: 0.8125rem }

.deal { position: relative; display: grid; gap: 0.5rem; padding: 0.75rem }
.deal > *, .column p { margin: 0 }
.deal:hover { border-color: var(--primary) }
.deal a { color: inherit; text-decoration: none }
.deal a::after { content: ""; position: absolute; inset: 0 }

.signals { display: grid; gap: 0.25rem; padding: 0; font-size: 0.8125rem; line-height: 1.35 }
.signals li { display: flex; gap: 0.375rem; margin: 0 }
.signals :global(svg) { flex: none; margin-top: 0.1em }

@media (max-width: 40rem) {
  .board { grid-auto-flow: row }
  .column { min-height: 0 }
}
