.help { width: min(52rem, 100vw - 2rem); max-width: none }
header { display: flex; align-items: center; justify-content: space-between; gap: 1rem }
h2 { margin-bottom: 0.5rem }
ol { display: grid; gap: 0.7rem; align-content: start; margin: 0; padding-left: 1.4rem }
strong { color: var(--sun) }
