.roll { --gap: 0.4em; margin: 0; padding: 0; list-style: none }
.roll li { padding: 0.3em 0.7em; border-radius: 2em; font-size: 0.9em }
.thinking { color: var(--muted-foreground) }
