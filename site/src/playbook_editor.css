.stage { flex: 1; min-width: 0; padding: 0.25rem 0.5rem 0.5rem 0 }
.stage > form { margin-top: 0.5rem }
.line { display: flex; align-items: center; padding-block: 0.25rem }
.line > :first-child { flex: 1; max-width: none; margin: 0 }
.line button { flex: none; color: var(--muted-foreground) }
.fact { border-top: 1px solid var(--border) }
