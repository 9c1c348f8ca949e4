.preview { display: flex; flex-direction: column; gap: 0.4rem }
h2:not(:first-child) { margin-top: 0.5rem }
.whole { width: 100%; height: 14rem }

.names { display: flex; flex-wrap: wrap; gap: 4px; margin: 0; padding: 0; list-style: none }
.names li { margin: 0; padding: 0.1rem 0.5rem; border-radius: var(--radius); background: var(--muted) }
.fault { color: var(--fault) }
