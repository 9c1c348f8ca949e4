.intake { display: flex; flex-direction: column; gap: 0.75rem; overflow: hidden; overflow-wrap: anywhere }
.intake.wide { width: min(54rem, 100vw - 1rem); max-width: none; height: min(44rem, 100dvh - 1rem); max-height: none }
.intake > * { flex: none; margin: 0 }

.source { display: flex; align-items: center; gap: 0.75rem }
.source :global(button) { flex: none }

/* Only this scrolls, so that the buttons and any reason for refusing stay in view. */
.intake > .sides {
  display: grid;
  flex: 1;
  grid-template-columns: repeat(2, minmax(0, 1fr));
  gap: 1rem 1.5rem;
  min-height: 0;
  margin: -4px;
  padding: 4px;
  overflow-y: auto;
}

.choices { display: flex; flex-direction: column; gap: 0.6rem }
.choices > * { margin: 0 }
.choices :global(select) { width: 100%; min-width: 0 }

.ways { display: flex; flex-wrap: wrap; gap: 0.25rem 1.25rem }

.offered { flex: none; height: 18rem; border: 1px solid var(--border); border-radius: var(--radius) }
.offer { display: flex; align-items: center; gap: 0.45rem; min-width: 0 }
.offer > span, .offer > small { overflow: hidden; text-overflow: ellipsis; white-space: nowrap }
.offer > small { flex-shrink: 100 }

footer { display: flex; flex-wrap: wrap; align-items: center; justify-content: end; gap: 0.5rem }
.wide footer { padding-top: 0.75rem; border-top: 1px solid var(--border) }
footer p { flex: 1 1 16rem; margin: 0 }

@media (width < 720px) {
  .intake > .sides { grid-template-columns: minmax(0, 1fr); align-content: start }
  .offered { height: 12rem }
}

/* A phone on its side has no room to spare for a heading and buttons that stay put. */
@media (height < 500px) {
  .intake { overflow-y: auto }
  .intake > .sides { flex: none; overflow-y: visible }
}
