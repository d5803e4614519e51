/* People choose their own names. A box of its own keeps one from turning the text after it around,
   and its weight keeps it from passing for an address. */
b { display: inline-block; font-weight: 600 }
.address { color: var(--muted-foreground) }
