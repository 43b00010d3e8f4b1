.evening { display: grid; grid-template-columns: minmax(0, 1fr) auto; gap: 1rem 0 }
hgroup p { overflow-wrap: anywhere }
nav { display: flex; grid-column: 1 / -1; gap: 0.25rem; overflow-x: auto; box-shadow: inset 0 -1px var(--border) }
nav a { display: flex; align-items: center; gap: 0.45rem; padding: 0.65rem 0.9rem; border-bottom: 2px solid transparent; color: var(--muted-foreground); font-weight: 500; text-decoration: none; white-space: nowrap; outline-offset: -2px }
nav a:hover { color: var(--foreground) }
nav a[aria-current] { border-color: var(--primary-text); color: var(--primary-text) }

.nudge { display: flex; align-items: center; gap: 0.75rem; padding: 0.6rem 0.75rem 0.6rem 1rem; border-radius: var(--radius); background: color-mix(in srgb, var(--gold) 28%, var(--card)); font-weight: 600 }
.nudge span { flex: 1 }

@media (width < 40rem) {
  nav a { flex: 1; flex-direction: column; gap: 0.15rem; padding-inline: 0.25rem; font-size: 0.8rem }
}
