.withdraw { flex: none; width: 1.5rem; height: 1.5rem; min-height: 0; margin-block: -0.125rem; color: inherit }
.ask-again { flex: none; margin-inline-start: 0.25rem; font-size: inherit }
