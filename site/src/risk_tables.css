.causes { display: grid; gap: 0.25rem; margin: 0; padding: 0; list-style: none }
.causes li { margin: 0 }
