.seat-key { color: var(--primary-text); font: 600 clamp(1.3rem, 7vw, 2.2rem) / 1.2 var(--font-mono, monospace); text-align: center; white-space: nowrap }
