.places { max-height: 55dvh }
.inside { --gap: 0.4rem; padding: 0; list-style: none }
aside > button { justify-self: start; align-self: start }
hr { margin: 0 }
