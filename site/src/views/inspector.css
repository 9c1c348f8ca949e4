.inspector {
  display: flex;
  flex-direction: column;
  height: 100%;
  background: var(--panel);
}

header { display: flex; align-items: center; padding: 0.6rem 0.5rem 0.2rem 0.85rem }
hgroup { flex: 1; min-width: 0; gap: 0; overflow-wrap: anywhere }
h2 { color: inherit; font-size: 1.15rem; letter-spacing: 0; text-transform: none }

.panel {
  display: grid;
  grid-template-columns: minmax(0, 1fr);
  grid-auto-rows: max-content;
  gap: 0.7rem;
  margin: 0;
  padding: 0.85rem;
  overflow: auto;
}

.topics { flex: none; margin: 0 0.85rem }
.empty { margin: 0.85rem }

@media (width < 1100px) {
  .inspector { height: auto }
}
