.door { display: flex; flex-wrap: wrap; align-items: center; justify-content: space-between; gap: 1rem 2rem; margin-bottom: 1rem; padding: clamp(1.25rem, 3vw, 2rem); border-radius: 1rem; background: var(--cellar); color: var(--cream) }
.door p { margin: 0 }
.door .invitation { font: 1.7rem / 1.3 var(--font-heading) }
.door form { align-items: start; width: min(22rem, 100%) }
.door form > div { flex: 1 1 8rem }
.door fieldset { width: 100% }
.door fieldset:empty { display: none }
.door input[name=code]:not(:placeholder-shown) { letter-spacing: 0.15em; text-transform: uppercase }
.gold { border-color: transparent; background: var(--gold); color: #2a0a17; font-weight: 600 }
