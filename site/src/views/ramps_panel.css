ul { display: grid; gap: 4px; margin: 0; padding: 0 }
li { display: flex; gap: 6px; margin: 0; padding: 2px; border-radius: var(--radius) }
li[aria-current=true] { outline: 2px solid var(--sun) }
li > :global(input) { flex: none; width: 6.8rem }

.shades { display: flex; flex: 1; min-width: 0 }

.shades :global(input) { flex: 1; width: 0; min-width: 0; padding: 0; border: 0; border-radius: 0; cursor: pointer }
.shades :global(input)::-webkit-color-swatch-wrapper { padding: 0 }
.shades :global(input)::-webkit-color-swatch { border: 0; border-radius: 0 }
.shades :global(input)::-moz-color-swatch { border: 0; border-radius: 0 }
