.parts { display: flex; flex-direction: column; height: 100%; background: var(--panel) }

header {
  display: flex;
  align-items: center;
  justify-content: space-between;
  min-height: 3rem;
  padding: 0 0.75rem;
}

.rows { flex: 1; min-height: 0; padding: 0 4px }
p { margin: 0; padding: 0.5rem 0.75rem; font-size: 0.8rem }

.part { display: flex; flex: 1; align-items: center; gap: 0.45rem; min-width: 0 }
.name { overflow: hidden; text-overflow: ellipsis; white-space: nowrap }
.left-off { color: var(--muted-foreground) }
.left-off :global(.sprite) { opacity: 0.35 }
small.fault { color: var(--fault) }

@media (width < 1100px) {
  .parts { height: auto; max-height: 24rem }
}
