.guess { display: grid; grid-template-columns: minmax(0, 1fr) 23rem; align-items: start; gap: 1.5rem 3rem; max-width: none }
.steps { --gap: 0; align-content: start }
.steps h2 { margin-bottom: 0.25rem; font-size: 1.6rem }
.caution { margin: 0 0 1.25rem }

/* The steps hang from a vine, which takes on the wine's color as far as the guess goes. */
.step { position: relative; display: block; margin: 0 0 0 0.5rem; padding: 0 0 1.75rem 1.5rem; border: 0; border-left: 2px solid var(--border); border-radius: 0 }
.step:last-child { padding-bottom: 0; border-color: transparent }
.step:has(+ .taken) { border-color: var(--primary) }
.step::before { content: ""; position: absolute; top: 0; left: calc(-0.625rem - 1px); width: 1.25rem; height: 1.25rem; border: 2px solid var(--border); border-radius: 50%; background: var(--background) }
.taken::before { border-color: var(--primary); background: var(--primary) }
.step legend { display: flex; float: left; align-items: center; gap: 0.5rem; width: 100%; margin: 0 0 0.75rem; padding: 0; font-size: 1.05rem; font-weight: 600; line-height: 1.25rem }
.step legend + * { --gap: 0.5rem; clear: both; margin: 0 }

.step label { position: relative; display: block; margin: 0; padding: 0.55rem 1rem; border: 1px solid var(--input); border-radius: 2rem; background: var(--card); font-weight: 500; cursor: pointer }
.step label:hover { border-color: var(--primary) }
.step label:has(:checked) { border-color: var(--primary); background: var(--primary); color: var(--primary-foreground) }
.step label:has(:focus-visible) { outline: 2px solid var(--ring); outline-offset: 2px }
.step label.stop { border-style: dashed }
.step label.stop:has(:checked) { border-color: var(--foreground); background: var(--muted); color: var(--foreground) }
.step input { position: absolute; inset: 0; width: 100%; height: 100%; margin: 0; opacity: 0; cursor: inherit }

.chosen { --bottle-height: 4.5rem; --gap: 1rem; flex-wrap: nowrap }
.outcomes { margin: 0; padding: 0; list-style: none }
.outcomes li { display: flex; align-items: baseline; justify-content: space-between; gap: 1rem; padding: 0.4rem 0; border-top: 1px solid var(--border) }
.outcomes b { font: 700 1.25rem var(--font-heading) }
.outcomes li:first-child b { color: var(--primary-text); font-size: 1.75rem }
aside > button { width: 100%; min-height: 2.75rem }

@media (width < 56rem) {
  .guess { grid-template-columns: minmax(0, 1fr) }
}
