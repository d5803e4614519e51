/* The user's own name gives way to the links beside it. It's whole on their account's screen. */
header > .row { flex: 0 1 auto; min-width: 0 }
header > .row :global(button) { max-width: 100% }
.brand, nav { flex-shrink: 0 }
.my-name { min-width: 0; overflow-x: clip; text-overflow: ellipsis }
