@import "stet/look";

@palette { color: #ffd23d; gray: cool }

:root {
  --radius: 6px;
  --font-size: 14px;

  --sun: #ffd23d;
  --ink: #171327;
  --panel: #211c36;
  --fault: #ff7ac2;
  --anchor: #5ff0ff;
  /* A middle tone, so that both the darkest and the lightest shades show against it. */
  --backdrop: #7cc4bd;
  --background: var(--panel);
}

/* The page is always dark, so that the sprites are the brightest thing on it. */
.app {
  --card: var(--panel);
  --popover: #282242;
  --muted: #322b50;
  --accent: #3b335e;
  --secondary: #363055;
  --selected: #453a78;
  --border: #39325a;
  --muted-foreground: #b3add0;
  --primary-text: var(--sun);
}

body { margin: 0; background: var(--ink) }

h2 {
  margin: 0;
  color: var(--muted-foreground);
  font-size: 0.7rem;
  letter-spacing: 0.08em;
  text-transform: uppercase;
}

.app { display: flex; flex-direction: column; min-height: 100dvh; background: var(--ink) }
.app > main { flex: 1; min-height: 0 }
.app > main > [role=tabpanel] { height: 100%; margin: 0; padding: 0 }

/* The first edit ends this warning, so it stays in view wherever that's made. */
.app > .alert { position: sticky; top: 0; z-index: 1 }

/* On a wide screen the page fills the window, and each pane scrolls by itself. */
@media (width >= 1100px) {
  .app { height: 100dvh }
}

/* On a narrow one the page scrolls, and a change in its length mustn't move what's on it. */
@media (width < 1100px) {
  html { scrollbar-gutter: stable }
  .app { min-height: calc(100dvh + var(--held-at)) }
}

dialog h3 { margin: 0; font-size: 1.15rem }

/* A move's message may name any number of costumes. */
.toast > :not(button) { max-height: 40dvh; overflow-y: auto }

.hint { margin: 0; color: var(--muted-foreground); font-size: 0.8rem }
.hint.danger { color: var(--fault) }

button.icon[aria-pressed=true] { background: var(--accent); color: var(--sun) }

.drawing-board {
  width: 100%;
  height: 15rem;
  border-radius: var(--radius);
  background: var(--ink);
  cursor: crosshair;
}
