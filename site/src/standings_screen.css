.rank { display: inline-grid; place-items: center; width: 2rem; height: 2rem; border-radius: 50%; font: 700 1.1rem var(--font-heading) }
.first { background: var(--gold); color: #2a0a17 }
.who { display: inline-flex; align-items: center; gap: 0.6rem; padding-block: 0.2rem; font-weight: 600 }
.total { color: var(--primary-text); font: 700 1.4rem var(--font-heading) }
