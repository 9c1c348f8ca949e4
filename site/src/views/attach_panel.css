.board { height: 10.5rem }

circle { fill: var(--anchor); stroke: var(--ink); stroke-width: 2px; vector-effect: non-scaling-stroke }
circle.pivot { fill: var(--sun) }

.points { display: grid; gap: 4px; margin: 0; padding: 0 }

.points li {
  display: grid;
  grid-template-columns: auto minmax(0, 1fr) 2.6rem 2.6rem 2rem;
  align-items: center;
  gap: 6px;
  margin: 0;
}

.points li > * { min-width: 0 }
.coordinate { width: 100%; padding-inline: 0; text-align: center }
