.strip {
  display: flex;
  flex-direction: column;
  min-width: 0;
  min-height: 0;
}

.strip-pose { grid-area: poses }
.strip-costume { grid-area: costumes }

header {
  display: flex;
  align-items: center;
  justify-content: space-between;
  min-height: 2rem;
  padding-left: 4px;
}

.choices {
  display: flex;
  flex-direction: column;
  gap: 2px;
  overflow: auto;
}

.choice {
  display: grid;
  flex: none;
  grid-template-columns: minmax(0, 1fr);
  gap: 2px;
  padding: 4px 4px 2px;
  border-radius: var(--radius);
  font-size: 0.8rem;
  text-align: center;
  outline-offset: -2px;
}

.choice :global(svg) { width: 100%; height: 5.2rem }
.choice span { overflow: hidden; text-overflow: ellipsis; white-space: nowrap }
.choice:hover { background: var(--muted) }

.choice[aria-pressed=true] {
  background: var(--sun);
  color: var(--ink);
  font-weight: 700;
}

@media (width < 1100px) {
  .choices { flex-direction: row }
  .choice { width: 5.4rem }
}
