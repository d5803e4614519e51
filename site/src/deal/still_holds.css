.still-holds { margin-top: 0.375rem }
.word { display: grid; margin: 0 }
.word label { padding-block: 0.125rem }
.word small { padding-inline-start: 1.5rem }
