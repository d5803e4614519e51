/* People choose their own names. Its weight keeps one from passing for an address. */
b { font-weight: 600 }
.address { color: var(--muted-foreground) }
