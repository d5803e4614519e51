.withdraw { flex: none; width: 1.5rem; height: 1.5rem; min-height: 0; margin-block: -0.125rem; color: inherit }
.ask-again { font-size: inherit }
