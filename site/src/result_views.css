.banner { --bottle-height: 6.5rem; display: flex; flex-wrap: wrap; align-items: center; justify-content: space-between; gap: 1rem 2rem; padding: 1.25rem clamp(1.25rem, 3vw, 2rem); border-radius: 1rem; background: var(--cellar); color: var(--cream) }
.revealed { display: flex; align-items: center; gap: 1.5em }
.revealed :is(p, h2), .my-score { margin: 0 }
.revealed h2 { color: var(--gold); font-size: clamp(1.4em, 3.2vw, 2.2em); line-height: 1.25; overflow-wrap: anywhere }
.revealed p { overflow-wrap: anywhere }
.my-score b { margin-inline: 0.3rem; color: var(--gold); font: 700 2.8rem / 1 var(--font-heading) }

.heading { margin-top: 2rem }
.scores li { align-items: center }
.who { flex: 1; min-width: 0; overflow-wrap: anywhere }
.sum { --gap: 0.3rem }
.points { min-width: 2.5rem; font: 700 1.4rem var(--font-heading); text-align: end }

@media (width < 40rem) {
  .scores li { flex-wrap: wrap }
  .sum { order: 1; width: 100% }
}
