@import "stet/look";

@palette { color: #ff8f70; gray: cool }

:root {
  --font-size: 15px;
  --font-heading: "Iowan Old Style", "Palatino Linotype", Palatino, Georgia, serif;
}

main { min-height: 100dvh; isolation: isolate; background: #06222e }
h1, h2 { margin: 0; font-family: var(--font-heading); font-weight: 400 }
p { margin: 0 }

/* A high-contrast theme keeps a color's transparency, so there the buttons are left to the look. */
@media (forced-colors: none) {
  button:not(.primary) { border-color: #fff3; background: #ffffff12 }
  button:not(.primary):enabled:hover { background: #ffffff29 }
}

.underwater { position: fixed; inset: 0; z-index: -1; width: 100%; height: 100%; touch-action: none }

/* The panels that float over the water. */
.panel {
  display: grid;
  gap: 0.65rem;
  padding: 0.8rem 1rem;
  border: 1px solid #ffffff1f;
  border-radius: 14px;
  background: #041a24d1;
  pointer-events: auto;
  animation: surface 0.5s ease-out;
  transition: border-color 0.3s, box-shadow 0.3s;
}
.panel h2 { font-size: 1.3em }
.panel > header, .panel > footer { display: flex; flex-wrap: wrap; align-items: center; gap: 0 0.5rem }
.flow-rate { margin-inline-start: auto; color: #a9c6cf; font-size: 0.87em; font-variant-numeric: tabular-nums }

.best { color: #ffe2aa; font-weight: 600 }

@keyframes surface { from { opacity: 0 } }

.swimming {
  position: fixed;
  inset: 0;
  display: grid;
  grid-template:
    "memory prompt sky" auto
    ". . ." 1fr
    "left mingled right" auto / minmax(0, 25rem) minmax(15rem, 1fr) minmax(0, 25rem);
  gap: 1rem;
  padding: 1.2rem;
  overflow-y: auto;
  pointer-events: none;
  user-select: none;
}
.memory { grid-area: memory; place-self: start }
.prompt {
  grid-area: prompt;
  place-self: start center;
  padding: 0.5rem 1.1rem;
  border-radius: 14px;
  background: #041a24b8;
  font: italic 1.3em/1.35 var(--font-heading);
  text-align: center;
  text-wrap: balance;
}

/* A card's header takes up any slack, so its bars stay put as the lines above them come and go. */
.current { display: flex; flex-direction: column }
.current > header { margin-bottom: auto }
.current > footer { flex-wrap: nowrap }
.current button { flex: none }
.current.left { grid-area: left }
.current.right { grid-area: right }
.current.here { border-color: #ffb59e; box-shadow: 0 0 1.5rem #ff8f7040 }
.likeness { font-weight: 600; line-height: 1 }
.tasted { color: #ffe2aa; font-size: 0.87em; line-height: 1.1 }
.mingled { grid-area: mingled; place-self: end center; width: min(100%, 23rem) }
.mingled button { flex: 1; padding-inline: 0.5rem }
button:has(.cost) { padding-block: 0 }
.gauges { grid-area: sky; display: flex; flex-direction: column; align-items: end; gap: 0.4rem }
.sky { display: flex; align-items: center; padding-block: 0.55rem }
.sky small { display: block; color: #a9c6cf }
.vitals { display: flex; gap: 0.4rem; max-width: 100% }
.time { display: flex; align-items: center; padding-block: 0.55rem; font-variant-numeric: tabular-nums }

/* At the end of her swim, this leaves the gravel in sight. */
.mingled.aside { grid-column: left; justify-self: start; max-width: 16rem }
.mingled.aside footer { display: none }

dialog.help { width: 42rem; max-width: calc(100vw - 1.5rem); padding-bottom: 0; background: #082733 }

/* The help may have to scroll. Its buttons stay in view, so that their focus doesn't skip its top. */
dialog.help .row { position: sticky; bottom: 0; padding-block: 0.8rem 1.2rem; background: #082733 }

/* A high-contrast theme drops shadows, and gives every border the same color. */
@media (forced-colors: active) {
  .panel, .prompt { background: Canvas }
  .current.here { outline: 4px solid Highlight; outline-offset: -3px }
  .here h2 { forced-color-adjust: none; background: Highlight; color: HighlightText; outline: 2px solid Highlight }
}

/* A small map has no room for the zoom buttons, so they go under it. */
@container map (max-width: 34rem) {
  .zoomable > .zoomable-buttons { position: static; justify-content: end; margin-top: 0.4rem }
}

/* On a phone, the two currents stand side by side, above the water that they make together. */
@media (max-width: 62rem) {
  .swimming {
    grid-template:
      "memory sky" auto
      "prompt prompt" 1fr
      "left right" auto
      "mingled mingled" auto / minmax(0, 1fr) minmax(0, 1fr);
  }
  .mingled { width: 100% }
}

/* A touch screen's buttons are taller. The room for that comes out of the gaps, here and below. */
@media (max-width: 62rem) and (pointer: coarse) {
  .swimming { row-gap: 0.5rem; padding-bottom: 0.6rem }
  .current, .mingled { row-gap: 0.4rem; padding-block: 0.55rem }
}

@media (max-width: 40rem), (max-height: 34rem), (max-width: 62rem) and (max-height: 56rem) {
  .swimming { gap: 0.4rem; padding: 0.5rem; font-size: 0.8rem }
  .swimming .panel { gap: 0.35rem; padding: 0.45rem 0.55rem }
  .swimming h2 { font-size: 1.15em; line-height: 1.1 }
  .swimming button { padding-inline: 0.5rem; font-size: inherit }
  .current button svg, .sky small { display: none }
  .swimming header { line-height: 1.1 }
  .current .badge { padding: 0 0.3em; font-size: 0.87em; line-height: 1.3 }
  .likeness { font-size: 0.9em }
  .prompt { padding: 0.3rem 0.8rem; font-size: 1.2em }

  @media (pointer: coarse) {
    .swimming { row-gap: 0.3rem; padding-block: 0.4rem }
    .swimming .panel { row-gap: 0.2rem; padding-block: 0.25rem }
    .sky p { line-height: 1.15 }
  }
}

/* A narrow card has no room for icons. A narrower one has its likeness over its bars. */
@media (max-width: 44rem) { .current button svg { display: none } }

@media (max-width: 28rem), (min-width: 35rem) and (max-width: 44rem) and (max-height: 40rem) {
  .swimming .current {
    display: grid;
    grid-template:
      "header header" 1fr
      "tasted tasted"
      "likeness likeness"
      "bars bars"
      "taste swim" / auto auto;
    gap: 0.15em 0;
  }
  .current > header { grid-area: header }
  .tasted { grid-area: tasted }
  .likeness { grid-area: likeness }
  .current > .comparison { grid-area: bars; margin-block: 0.1em 0.2em }
  .current > footer { display: contents }
  .current button { grid-area: taste; justify-self: start; padding-inline: 0.35rem }
  .current button.end { grid-area: swim }
}

/* Where her strength and the time share a narrow column, each has its name over its figure. */
@media (max-width: 44rem), (max-width: 62rem) and (max-height: 40rem) {
  .swimming .vitals .panel { flex-wrap: wrap; gap: 0 0.35rem; line-height: 1.2 }
  .vitals #strength { width: 100% }
  .time { flex-direction: column }
}

/* On a short phone, the bottom panel's buttons go beside its words, to leave her in sight. */
@media (width < 35rem) and (max-height: 40rem) {
  .mingled:not(.aside) { grid-template-columns: 1fr auto }
  .mingled > footer { grid-area: 1 / 2 / 3; flex-wrap: nowrap }
  .mingled button { flex: none }
  .mingled button svg { display: none }
  .mingled .flow-rate { margin: 0 }
  .mingled h2 { flex: 1 0 auto }
}

/* A low window has no room for that, so its panels go in two rows. */
@media (min-width: 35rem) and (max-width: 62rem) and (max-height: 40rem),
  (min-width: 35rem) and (max-height: 34rem) {
  .swimming {
    grid-template:
      "memory prompt sky" 1fr
      "left mingled right" auto / minmax(0, 1fr) minmax(0, 1fr) minmax(0, 1fr);
  }
  .mingled button svg { display: none }
}
