ul { margin: 0; padding: 0 }

li {
  display: grid;
  grid-template-columns: minmax(0, 1fr) 9rem;
  align-items: center;
  gap: 4px 0.5rem;
  margin: 0;
  padding: 0.6rem 0;
  border-top: 1px solid var(--border);
  overflow-wrap: anywhere;
}

.shades { display: flex; height: 0.8rem; overflow: hidden; border-radius: 3px }
.shades span { flex: 1 }
