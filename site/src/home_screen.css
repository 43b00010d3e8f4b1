.evenings { display: grid; grid-template-columns: repeat(auto-fill, minmax(min(19rem, 100%), 1fr)); gap: 1rem; padding: 0; list-style: none }
.evenings h2 { overflow-wrap: anywhere }
.evenings li { --gap: 0.5rem; position: relative; align-content: space-between }
.evenings li:hover { border-color: var(--primary) }
.evenings a { color: inherit; text-decoration: none }
.evenings a::after { content: ""; position: absolute; inset: 0 }

.door { display: flex; flex-wrap: wrap; align-items: center; justify-content: space-between; gap: 1rem 2rem; margin-bottom: 1rem; padding: clamp(1.25rem, 3vw, 2rem); border-radius: 1rem; background: var(--cellar); color: var(--cream) }
.door p { margin: 0 }
.door .invitation { font: 1.7rem / 1.3 var(--font-heading) }
.door form { align-items: start; width: min(22rem, 100%) }
.door form > div { flex: 1 1 8rem }
.door fieldset { width: 100% }
.door fieldset:empty { display: none }
.door input[name=code]:not(:placeholder-shown) { letter-spacing: 0.15em; text-transform: uppercase }
.gold { border-color: transparent; background: var(--gold); color: #2a0a17; font-weight: 600 }
