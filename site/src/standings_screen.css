.rank { display: inline-grid; place-items: center; width: 2rem; height: 2rem; border-radius: 50%; font: 700 1.1rem var(--font-heading) }
.first { background: var(--gold); color: #2a0a17 }
.total { color: var(--primary-text); font: 700 1.4rem var(--font-heading) }

/* A name wraps in what the rank and the total leave of the table's frame. */
.standings { container-type: inline-size }
.who { display: inline-flex; align-items: center; gap: 0 0.6rem; width: max-content; max-width: calc(100cqw - 13rem); padding-block: 0.2rem; font-weight: 600 }
.taster { min-width: 0; overflow-wrap: anywhere; white-space: normal }

@container (width < 30rem) {
  .who { flex-wrap: wrap }
}
