.brand { font-family: var(--font-heading); font-size: 1.1rem }
.own-name { max-width: 16rem; overflow: hidden; text-overflow: ellipsis; white-space: nowrap }

.doorway { display: grid; grid-template-columns: 1fr 1fr; min-height: 100dvh }
.doorway > aside { display: grid; align-content: center; gap: 1.25rem; padding: clamp(1.5rem, 6vw, 6rem); background: var(--cellar); color: var(--cream); font-size: 1.15rem }
.doorway > aside > :global(svg) { width: 3.5rem; height: 3.5rem; color: var(--gold); stroke-width: 1.25 }
.doorway p { margin: 0 }
.doorway .name { font: clamp(2rem, 4.5vw, 4rem) / 1.05 var(--font-heading) }
.doorway > main { align-self: center; width: min(26rem, 100%); margin-inline: auto; padding: 1.5rem }

@media (width < 48rem) {
  .brand { font-size: 1rem; white-space: nowrap }
  .tools { --gap: 0; flex-wrap: nowrap }
  .tools > * { padding-inline: 0.5rem }
  .doorway { grid-template: auto 1fr / 1fr }
  .doorway > aside { gap: 0.75rem; font-size: 1rem }
  .doorway > main { align-self: start }
}
