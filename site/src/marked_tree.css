.marked-tree { --twig: 2.5em; --middle: 1.25em; --way: light-dark(#b8861b, var(--gold)); --astray: color-mix(in srgb, var(--muted-foreground) 55%, transparent); container-type: inline-size }
ul { margin: 0; padding: 0; list-style: none }
li { position: relative; display: flex; align-items: start; margin: 0; padding-bottom: 0.75em }
li:last-child { padding-bottom: 0 }

/* Each place is joined to its parent by a twig, and to the one below it by a stem. */
li li { padding-left: var(--twig) }
li li::before { content: ""; position: absolute; z-index: 1; top: calc(var(--middle) - 1px); left: calc(var(--twig) / 2); width: calc(var(--twig) / 2); border-top: 2px solid var(--astray) }
li li:first-child::before { left: 0; width: var(--twig) }
li li:not(:last-child)::after { content: ""; position: absolute; top: var(--middle); left: calc(var(--twig) / 2); height: 100%; border-left: 2px solid var(--astray) }
li li.right::before { top: calc(var(--middle) - 2px); border-top: 4px solid var(--way) }

.stop { flex: none; width: calc((100cqw - 2 * var(--twig)) / 3); animation: appear 0.5s backwards }
li li .stop { animation-delay: 0.5s }
li li li .stop { animation-delay: 1s }
@keyframes appear { from { opacity: 0; translate: -0.75em } }

.place { display: flex; align-items: center; gap: 0.5em; min-height: 2.5em; padding: 0.3em 0.8em; border: 1px solid var(--border); border-radius: 0.6em; background: var(--card); color: var(--muted-foreground) }
.place :global(svg) { flex: none; width: 1.1em; height: 1.1em }
.name { flex: 1; min-width: 0; font: 600 1.1em / 1.2 var(--font-heading); overflow-wrap: anywhere }
.place small { color: inherit; font-size: 0.9em; font-weight: 600 }
.wrong > .stop > .place { border: 1px dashed var(--astray); color: var(--foreground) }
.wrong > .stop > .place > :global(:is(svg, small)) { color: light-dark(#b42332, #ff9c9c) }
.right > .stop > .place { border: 2px solid var(--way); background: color-mix(in srgb, var(--gold) 16%, var(--card)); color: var(--foreground) }
.right > .origin > .place { background: var(--gold); color: #2a0a17 }
.origin :global(svg) { fill: currentColor }

.pins { display: flex; flex-wrap: wrap; gap: 0.3em; padding: 0.4em 0 0.1em 0.4em }
.pin { padding: 0.15em 0.7em; border-radius: 1em; background: light-dark(#efe7e0, #ffffff22); font-size: 0.92em; overflow-wrap: anywhere }
.pin b { margin-left: 0.2em }
.pin.me { background: var(--primary); color: var(--primary-foreground) }

/* With no room for three columns, the tree grows downward instead. */
@container (width < 34rem) {
  li { display: block; padding-bottom: 0.6em }
  li ul { margin-left: 0.9em }
  li li, li li:last-child { padding: 0.6em 0 0 1.1em }
  li li::before, li li:first-child::before, li li.right::before { top: 0; left: 0; width: 1.1em; height: calc(var(--middle) + 0.6em); border: solid var(--astray); border-width: 0 0 2px 2px; border-radius: 0 0 0 0.5em }
  li li.right::before { border-color: var(--way); border-width: 0 0 3px 3px }
  li li:not(:last-child)::after { top: 0; left: 0 }
  .stop { width: auto }
}

/* A gathered tree grows downward too, and has its pins beside its places, where there's most room. */
.gathered { --twig: 1.5em }
.gathered li { display: block; padding: 0.5em 0 0 }
.gathered li ul { margin-left: 0.9em }
.gathered li li { padding-left: var(--twig) }
.gathered li li::before { top: 0; left: 0; width: var(--twig); height: calc(var(--middle) + 0.5em); border: solid var(--astray); border-width: 0 0 2px 2px; border-radius: 0 0 0 0.5em }
.gathered li li.right::before { top: 0; border-color: var(--way); border-width: 0 0 4px 4px }
.gathered li li:not(:last-child)::after { top: 0; left: 0 }
.gathered .stop { display: flex; width: auto }
.gathered .place { flex: none; min-width: 12em; max-width: 45cqw }
.gathered .pins { align-content: start; min-width: 0; padding-left: 0.7em }

@media (prefers-reduced-motion) {
  .stop { animation: none }
}
