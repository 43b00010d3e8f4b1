#reveal { display: grid; align-content: safe center; gap: 1.5em; min-height: 0; height: 100% }
.fitted { font-size: calc(var(--size) * 1%) }
.tight > .heading { font-size: min(100%, var(--size) * 1%) }
p { margin: 0.75em 0 0 }
