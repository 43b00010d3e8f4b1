.evenings { display: grid; grid-template-columns: repeat(auto-fill, minmax(min(19rem, 100%), 1fr)); gap: 1rem; padding: 0; list-style: none }
.evenings h2 { font-size: 1.35rem; overflow-wrap: anywhere }
