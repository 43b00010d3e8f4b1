.evenings { display: grid; grid-template-columns: repeat(auto-fill, minmax(min(19rem, 100%), 1fr)); gap: 1rem; padding: 0; list-style: none }
.evenings h2 { overflow-wrap: anywhere }
.evenings li { --gap: 0.5rem; position: relative; align-content: space-between }
.evenings li:hover { border-color: var(--primary) }
.evenings a { color: inherit; text-decoration: none }
.evenings a::after { content: ""; position: absolute; inset: 0 }
