@import "stet/look";

@palette { color: #861f41; gray: warm }

:root {
  --font-heading: "Iowan Old Style", "Palatino Linotype", Palatino, Georgia, "Liberation Serif", serif;
  --font-size: 16px;
  --radius: 0.625rem;
  --cellar: radial-gradient(120% 140% at 15% 0%, #6d1835, #2a0a17);
  --cream: #f8eee2;
  --gold: #e2b857;
}

h1 { font-size: clamp(1.6rem, 4vw, 2.2rem); overflow-wrap: anywhere }
h2 { font-family: var(--font-heading); font-size: 1.35rem }

.refusal { width: min(34rem, 100% - 2rem); margin: 3rem auto }
.refusal h1 { font-size: 1.5rem }

.sign-in { width: 100%; max-width: 24rem; margin-inline: auto }
.signed-out { visibility: hidden }
.sign-in-again { width: 26rem; border: 0; background: none; box-shadow: none }
.sign-in-again[open] { display: grid; gap: 1rem }
.sign-in-again > .row { order: -1 }
.sign-in-again::backdrop { background: var(--background) }
fieldset[name=code] { display: contents }

.door-code { color: var(--primary-text); font: 600 2.4rem / 1.1 var(--font-mono, monospace); letter-spacing: 0.18em }
.columns { align-items: start }
.controls { margin-top: auto }
