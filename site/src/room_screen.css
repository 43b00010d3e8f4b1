/* Everything is sized in ems of the screen's width, so it reads from across the room. */
.room { --card: #ffffff10; --bottle-height: 6em; display: grid; grid-template: auto minmax(0, 1fr) / minmax(0, 1fr) 17em; gap: 1.25em 2.5em; height: 100dvh; overflow-y: auto; padding: 1.5em 2.5em; background: var(--cellar); color: var(--cream); font-size: max(1rem, 1.35vw) }
header { display: flex; grid-column: 1 / -1; flex-wrap: wrap; align-items: center; justify-content: space-between; gap: 0 2em }
h1 { display: flex; align-items: center; gap: 0.4em; font-size: 1.6em }
h1 :global(svg) { width: 1em; height: 1em; color: var(--gold) }
h1, h2, p { margin: 0 }
h2 { font-size: 1.5em }
header b { margin-left: 0.3em; color: var(--gold); font-size: 1.3em; letter-spacing: 0.15em }
main { display: flex; flex-direction: column; justify-content: safe center; gap: 1.5em; padding: 0 }

.welcome { display: grid; gap: 0.8em; font-size: 1.3em; text-align: center }
.welcome h2 { font-size: 2.8em }
.welcome .door-code { color: var(--gold); font-size: 4.5em }
.notice { color: var(--gold); font: 2.2em / 1.2 var(--font-heading); text-align: center }

/* Nobody scrolls a projector, so a roll call shrinks as it gets longer. */
.names { font-size: clamp(0.5em, 18em / max(1, var(--tasters)), 1em) }

.glass { --bottle-height: 4em; display: flex; align-items: center; gap: 1em; padding: 0.9em 1.25em; border-radius: 0.8em; background: var(--card) }
.glass > div { display: grid; gap: 0.3em }
main > .glass:only-child { --bottle-height: 13em; gap: 2.5em; padding: 2em 2.5em; font-size: 1.4em }
aside .glass h2 { font-size: 1.1em }
aside .names { display: none }

.flight { padding: 0.6em 1.25em; border-radius: 0.8em; background: var(--card) }
.flight h2 { font-size: 1.4em }
.flight ul { display: grid; grid-template-columns: 1fr 1fr; gap: 0 1.25em; margin: 0.4em 0 0; padding: 0 }
.flight li { display: flex; align-items: baseline; justify-content: space-between; gap: 0.6em; margin: 0; padding: 0.15em 0; border-top: 1px solid #ffffff1c }
main > .flight { font-size: 2em }
aside .flight { font-size: 0.7em }

aside { display: flex; flex-direction: column; gap: 1em }

@media (width < 50rem) {
  .room { grid-template: auto / minmax(0, 1fr); align-content: start; height: auto; min-height: 100dvh; padding: 1em }
  .welcome { font-size: 0.8em }
}
