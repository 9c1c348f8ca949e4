header {
  display: flex;
  flex-wrap: wrap;
  align-items: center;
  gap: 0.25rem 2rem;
  padding: 0.4rem 0.75rem calc(0.4rem + 3px);
  /* The colors of a frevo umbrella run along the bottom. */
  background:
    repeating-linear-gradient(90deg, #22b04c 0 24px, #ffd83d 0 48px, #2a5cd0 0 72px, #e5303c 0 96px)
      bottom / 100% 3px no-repeat,
    var(--panel);
}

h1 { display: flex; align-items: center; gap: 0.6rem; margin: 0; font-size: 1rem }

.actions { display: flex; align-items: center; gap: 2px; margin-left: auto }
.screens { margin: 0; border: 0; box-shadow: none }

@media (width < 720px) {
  header { column-gap: 0.5rem }
  h1 { flex-basis: 100% }
}
