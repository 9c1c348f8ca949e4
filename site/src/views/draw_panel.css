.ruling { stroke: #0002; vector-effect: non-scaling-stroke }
.characters { --code-max-height: 13rem }
.mistake { display: grid; grid-template-columns: 1fr auto; align-items: center; gap: 0.5rem }

.inks { display: grid; grid-template-columns: repeat(6, 1fr); gap: 6px }

.inks button {
  display: grid;
  place-items: center;
  height: 2.4rem;
  border: 1px solid var(--border);
  border-radius: var(--radius);
}

.inks button[aria-pressed=true] { box-shadow: 0 0 0 2px var(--panel), 0 0 0 4px var(--sun) }
.inks span { padding: 0 0.4em; border-radius: 3px; background: #000a; color: #fff; font-size: 0.8rem }

.size { display: flex; flex-wrap: wrap; justify-content: space-between }
.stepper { display: flex; align-items: center; gap: 2px }
.stepper output { min-width: 2ch; text-align: center }
