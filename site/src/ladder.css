.ladder { display: flex; flex: 1; flex-direction: column; gap: 0.2em; padding: 0.5em 1.25em; border-radius: 0.8em; background: #00000038 }
h2 { margin: 0; font-size: 1.5em }

/* Its size is what the panel has left, whatever is in it. */
#ladder { flex: 1; contain: size; font-size: calc(var(--size) * 1%); line-height: 1.2 }
ol { margin: 0; padding: 0; list-style: none }
li { display: flex; align-items: baseline; gap: 0.45em; margin: 0; padding: 0.15em 0; border-top: 1px solid #ffffff1c }
p { margin: 0.15em 0 0; font-size: 0.8em }
.rank { min-width: 1.2em; opacity: 0.7 }
.total { margin-left: auto; font: 700 1.1em / 1 var(--font-heading) }
.first { color: var(--gold) }

/* These lines shrink with the rows, but would wrap if they grew with them. */
.above { margin-bottom: 0.3em; font-size: calc(0.95em * min(1, 100 / var(--size))) }

/* A word is never broken just to make it larger than usual. */
.taster { overflow-wrap: anywhere }
.enlarged .taster { overflow-wrap: normal }

/* A narrow screen scrolls, so there the panel grows. */
@media (width < 50rem) {
  #ladder { contain: none; font-size: 1em }
  .above { font-size: 0.95em }
  .enlarged .taster { overflow-wrap: anywhere }
}
