.flight { display: grid; grid-template-columns: repeat(auto-fill, minmax(min(21rem, 100%), 1fr)); gap: 1rem; padding: 0; list-style: none }
.flight > li { display: flex; gap: 1.25rem }
.flight > li > div { --gap: 0.5rem; display: flex; flex: 1; flex-direction: column; min-width: 0; overflow-wrap: anywhere }
.origin { font-weight: 600 }
.heading { justify-content: space-between }
.flight > .poured { border-color: var(--primary); box-shadow: 0 0 0 1px var(--primary) }
.points { color: var(--primary-text); font: 700 1.2rem var(--font-heading) }
