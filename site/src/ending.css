.ending {
  display: flex;
  flex-wrap: wrap;
  justify-content: center;
  align-items: start;
  gap: 1.5rem 2.5rem;
  padding: 1.2rem;
  animation: surface 1s;
}

figure { container: map / inline-size; flex: 9 1 22rem; max-width: max(22rem, 100dvh - 4.5rem); margin: 0 }
.chart { display: block; width: 100%; height: auto }
figcaption { margin-top: 0.4rem; color: var(--muted-text); text-align: center }

/* A small map has no room for the zoom buttons, so they go under it. */
@container map (max-width: 34rem) {
  figure :global(.zoomable > .zoomable-buttons) { position: static; justify-content: end; margin-top: 0.4rem }
}

.story { display: grid; flex: 1 1 22rem; gap: 1.2rem; max-width: 34rem; padding-block: 1rem }
h1 { font-size: 2.4rem; line-height: 1.1; outline: none }
header p { margin-top: 0.4rem; font: 1.25rem var(--font-heading) }
h2 { margin-bottom: -0.9rem; font-size: 1.6rem }
h3 { margin: 0 0 0.2rem; font: 1.2rem var(--font-heading) }
.summary, dt, small { color: var(--muted-text) }

dl { display: flex; justify-content: space-between; gap: 0.8rem; margin: 0 }
dl > div { display: block }
dt { font-size: 0.87em }
dd { margin: 0; font: 1.6rem var(--font-heading); white-space: nowrap }

ol { margin: 0; padding: 0; list-style: none }
li { display: flex; justify-content: space-between; align-items: center; gap: 1rem; margin: 0; padding-block: 0.5rem; border-top: 1px solid #ffffff1f }
.paid { flex: none; margin-inline-start: auto; font-variant-numeric: tabular-nums }
.badge { flex: none; justify-content: center; min-width: 6em }
