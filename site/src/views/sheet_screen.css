.screen { display: grid; grid-template-columns: minmax(0, 1fr); gap: 0.75rem; padding: 0.75rem }

section {
  display: flex;
  flex-direction: column;
  gap: 0.6rem;
  min-height: 0;
  padding: 0.85rem;
  border-radius: var(--radius);
  background: var(--panel);
}

header { display: flex; flex-wrap: wrap; align-items: center; justify-content: space-between; gap: 0.5rem }

.frame { height: min(60vh, 120vw); overflow: hidden; border-radius: var(--radius); background: var(--backdrop) }

/* This keeps the last row clear of the zoom buttons. */
.whole { padding-bottom: 2.75rem }

.ledger { min-height: 0; overflow: auto }
.opener { display: flex; align-items: center; gap: 0.6rem; font-weight: 600; white-space: nowrap }
.opener:hover { color: var(--sun) }
.words { font-size: 0.85rem; white-space: normal }
.fault { color: var(--fault) }

@media (width >= 1100px) {
  .screen { grid-template: minmax(0, 1fr) / minmax(0, 2fr) minmax(0, 3fr); height: 100% }
  .frame { flex: 1; height: 0 }
}
