.stage { padding: 0; overflow: clip }
.stage > * { margin: 0; padding: 0.75rem 1rem }
.stage > .row { padding-block: 0.5rem; background: var(--muted) }

.fact { display: flex; align-items: start; gap: 0.625rem; border-top: 1px solid var(--border) }
.fact > span { display: flex; padding-top: 0.125rem }
.fact-body { display: grid; flex: 1; gap: 0.125rem }
.fact-body * { margin-block: 0 }
h4 { font-size: inherit; font-weight: 500 }

.testimony {
  display: flex;
  align-items: start;
  gap: 0.25rem;
  color: var(--muted-foreground);
  font-size: 0.8125rem;
}

.earlier { font-size: 0.75rem; font-style: italic }
.earlier b, .earlier .expiry { color: inherit; font-weight: 400 }
.fallen .witness { text-decoration: line-through }
.note { padding-inline-start: 0.5rem; border-inline-start: 2px solid var(--border); white-space: pre-line }
.lone, time { font-weight: 400; white-space: nowrap }
