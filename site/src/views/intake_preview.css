.preview { display: flex; flex-direction: column; gap: 0.4rem }
h2:not(:first-child) { margin-top: 0.5rem }
.whole { width: 100%; height: 14rem }

.names { display: flex; flex-wrap: wrap; gap: 4px; margin: 0; padding: 0; list-style: none }
.names li { margin: 0; padding: 0.1rem 0.5rem; border-radius: var(--radius); background: var(--muted) }
.fault { color: var(--fault) }

#redrawings { display: grid; gap: 0.6rem; margin: 0; padding: 0 }
#redrawings li { display: grid; grid-template-columns: minmax(0, 1fr) 5.5rem 5.5rem; gap: 0.5rem; margin: 0 }
label { display: flex; align-items: center; gap: 0.5rem; min-height: 2rem }
label input { flex: none }
figure { margin: 0 }
figcaption span { display: block }
figcaption { margin: 2px 0 0; color: inherit; font-size: 0.75rem }
.unticked figure:last-child :global(.sprite) { opacity: 0.35 }
