.stage {
  grid-area: stage;
  display: flex;
  flex-direction: column;
  gap: 4px;
}

.tools { display: flex; flex-wrap: wrap; align-items: center; gap: 2px }
.tools label { margin: 0 0.5rem 0 auto; font-size: 0.85rem; white-space: nowrap }

/* A second line would resize the picture, even in the middle of a drag. */
p { margin: 0; overflow: hidden; font-size: 0.8rem; text-align: center; text-overflow: ellipsis; white-space: nowrap }

.floor {
  position: relative;
  flex: 1;
  overflow: hidden;
  border-radius: var(--radius);
}

.picture {
  position: absolute;
  inset: 0;
  width: 100%;
  height: 100%;
  cursor: grab;
  outline: none;
}

.picture:active { cursor: grabbing }
.floor:has(:focus-visible) { outline: 2px solid var(--sun); outline-offset: 1px }

.marks { pointer-events: none }
.marks * { fill: none; stroke-width: 2px; stroke-linecap: square; vector-effect: non-scaling-stroke }
.marks .selection { stroke: #fff }
.marks .seam { stroke: var(--fault) }
.marks .hidden-part { stroke: var(--fault); stroke-dasharray: 1 4 }
.marks .pivot { fill: var(--sun); stroke: var(--ink) }
