/* What the screens share. The rules for one file's views are beside it in src/, under its name. */
@import "stet/look";

@palette { color: #ff8f70; gray: cool }

:root {
  --font-size: 15px;
  --font-heading: "Iowan Old Style", "Palatino Linotype", Palatino, Georgia, serif;
  --muted-text: #a9c6cf;
  --gold-text: #ffe2aa;
}

main { min-height: 100dvh; isolation: isolate; background: #06222e }
h1, h2 { margin: 0; font-family: var(--font-heading); font-weight: 400 }
p { margin: 0 }

/* A high-contrast theme keeps a color's transparency, so there the buttons are left to the look. */
@media (forced-colors: none) {
  button:not(.primary) { border-color: #fff3; background: #ffffff12 }
  button:not(.primary):enabled:hover { background: #ffffff29 }
}

/* The panels that float over the water. */
.panel {
  display: grid;
  gap: 0.65rem;
  padding: 0.8rem 1rem;
  border: 1px solid #ffffff1f;
  border-radius: 14px;
  background: #041a24d1;
  pointer-events: auto;
  animation: surface 0.5s ease-out;
  transition: border-color 0.3s, box-shadow 0.3s;
}
.panel h2 { font-size: 1.3em }
.panel > header, .panel > footer { display: flex; flex-wrap: wrap; align-items: center; gap: 0 0.5rem }
.flow-rate { margin-inline-start: auto; color: var(--muted-text); font-size: 0.87em; font-variant-numeric: tabular-nums }

@media (forced-colors: active) { .panel { background: Canvas } }

.best { color: var(--gold-text); font-weight: 600 }

@keyframes surface { from { opacity: 0 } }
