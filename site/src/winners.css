.winners { display: grid; justify-items: center; gap: 0.4em; padding: 2em 1em; border-radius: 1rem; background: var(--cellar); color: var(--cream); text-align: center }
.winners :global(svg) { width: 3em; height: 3em; color: var(--gold); stroke-width: 1.25 }
h2 { margin: 0; color: var(--gold); font-size: clamp(1.5em, 4vw, 2.4em); line-height: 1.2; overflow-wrap: anywhere }
p { margin: 0 }
