.report {
  grid-area: report;
  display: grid;
  grid-template-columns: repeat(auto-fit, minmax(14rem, 1fr));
  gap: 0.75rem;
  min-height: 0;
}

section {
  overflow: auto;
  padding: 0.35rem 0.85rem 0.6rem;
  border-radius: var(--radius);
  background: var(--panel);
}

header {
  display: flex;
  align-items: center;
  min-height: 2rem;
}

h2 { flex: 1 }
ul { display: grid; grid-template-columns: minmax(0, 1fr); gap: 2px; margin: 0; padding: 0 }
li { display: flex; gap: 0.5rem; margin: 0; font-size: 0.85rem; overflow-wrap: anywhere }
li :global(svg) { flex: none; margin-top: 0.2em }
.fault { color: var(--fault) }

.credit strong { flex: none; max-width: 45% }
.credit .muted { flex: 1; min-width: 0 }
.credit .number { white-space: nowrap }
