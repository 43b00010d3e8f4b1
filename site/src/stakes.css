.steps { grid-template-columns: repeat(3, 1fr) }
