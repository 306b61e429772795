/* The swimming screen has five layouts, and each window has just one of them.

     Layout  Width and height, in pixels at 16 to the rem        Columns  Spacing
     wide    over 992 by over 544                                three    roomy
     tablet  641 to 992 by over 896                              two      roomy
     phone   any other that's up to 992 by over 640              two      compact
     short   under 560 by up to 640                              two      compact
     low     560 to 992 by up to 640, or wider by up to 544      three    compact

   `tightest_windows` in layout.tests has windows for each of these names. A test there fails if a
   breakpoint in this sheet, fork.css or blends.css has no window next to it. */

/* ---- The panels, in any layout ---- */

.swimming {
  position: fixed;
  inset: 0;
  display: grid;
  gap: 1rem;
  padding: 1.2rem;
  overflow-y: auto;
  pointer-events: none;
  user-select: none;
}
.swimming > :global(.left) { grid-area: left }
.swimming > :global(.right) { grid-area: right }
.memory { grid-area: memory; place-self: start }

.prompt {
  grid-area: prompt;
  place-self: start center;
  padding: 0.5rem 1.1rem;
  border-radius: 14px;
  background: #041a24b8;
  font: italic 1.3em/1.35 var(--font-heading);
  text-align: center;
  text-wrap: balance;
}
@media (forced-colors: active) { .prompt { background: Canvas } }

.gauges { grid-area: sky; display: flex; flex-direction: column; align-items: end; gap: 0.4rem }
.sky { display: flex; align-items: center; padding-block: 0.55rem }
.sky small { display: block; color: var(--muted-text) }
.vitals { display: flex; gap: 0.4rem; max-width: 100% }
.time { display: flex; align-items: center; padding-block: 0.55rem; font-variant-numeric: tabular-nums }

/* Where her strength and the time share a narrow column, each has its name over its figure. */
@media (width <= 44rem), (width <= 62rem) and (height <= 40rem) {
  .swimming .vitals :global(.panel) { flex-wrap: wrap; gap: 0 0.35rem; line-height: 1.2 }
  .vitals :global(#strength) { width: 100% }
  .time { flex-direction: column }
}

.mingled { grid-area: mingled; place-self: end center; width: min(100%, 23rem) }
.mingled button { flex: 1; padding-inline: 0.5rem }

/* At the end of her swim, this leaves the gravel in sight. */
.mingled.aside { grid-column: left; justify-self: start; max-width: 16rem }
.mingled.aside footer { display: none }

/* In the short and low layouts, the mingled water's buttons have no room for icons. */
@media (height <= 34rem), (width <= 62rem) and (height <= 40rem) {
  .mingled button :global(svg) { display: none }
}

/* ---- Columns ---- */

/* Wide: the panels are along the top and the bottom, and she's between them. */
@media (width > 62rem) and (height > 34rem) {
  .swimming {
    grid-template:
      "memory prompt sky" auto
      ". . ." 1fr
      "left mingled right" auto / minmax(0, 25rem) minmax(15rem, 1fr) minmax(0, 25rem);
  }
}

/* Low: the panels are in two rows of three equal columns. */
@media (35rem <= width <= 62rem) and (height <= 40rem), (width > 62rem) and (height <= 34rem) {
  .swimming {
    grid-template:
      "memory prompt sky" 1fr
      "left mingled right" auto / minmax(0, 1fr) minmax(0, 1fr) minmax(0, 1fr);
  }
}

/* Tablet, phone and short: the two currents stand side by side, above the water that they make. */
@media (width <= 62rem) and (height > 40rem), (width < 35rem) {
  .swimming {
    grid-template:
      "memory sky" auto
      "prompt prompt" 1fr
      "left right" auto
      "mingled mingled" auto / minmax(0, 1fr) minmax(0, 1fr);
  }
  .swimming > .mingled { width: 100% }

  /* Short: the mingled water's buttons go beside its words, to leave her in sight. */
  @media (height <= 40rem) {
    .mingled:not(.aside) { grid-template-columns: 1fr auto }
    .mingled > footer { grid-area: 1 / 2 / 3; flex-wrap: nowrap }
    .mingled footer button { flex: none }
    .mingled .flow-rate { margin: 0 }
    .mingled h2 { flex: 1 0 auto }
  }
}

/* ---- Spacing ---- */

/* Compact, which is phone, short and low: every panel has smaller words and tighter gaps. */
@media (width <= 40rem), (height <= 34rem), (width <= 62rem) and (height <= 56rem) {
  .swimming { gap: 0.4rem; padding: 0.5rem; font-size: 0.8rem }
  .swimming :global(.panel) { gap: 0.35rem; padding: 0.45rem 0.55rem }
  .swimming :global(header) { line-height: 1.1 }
  .swimming :global(h2) { font-size: 1.15em; line-height: 1.1 }
  .swimming :global(button) { padding-inline: 0.5rem; font-size: inherit }
  .swimming :global(.badge) { padding: 0 0.3em; font-size: 0.87em; line-height: 1.3 }
  .swimming :global(.likeness) { font-size: 0.9em }
  .swimming .prompt { padding: 0.3rem 0.8rem; font-size: 1.2em }
  .swimming .sky small { display: none }
}

/* A touch screen's buttons are taller. In every layout but wide, the room for that comes out of the
   gaps. These override the spacing for a mouse, so they come last. */
@media (pointer: coarse) {
  /* Tablet */
  @media (40rem < width <= 62rem) and (height > 56rem) {
    .swimming { row-gap: 0.5rem; padding-bottom: 0.6rem }
    .swimming > :global(.current), .swimming > .mingled { row-gap: 0.4rem; padding-block: 0.55rem }
  }

  /* Compact */
  @media (width <= 40rem), (height <= 34rem), (width <= 62rem) and (height <= 56rem) {
    .swimming { row-gap: 0.3rem; padding-block: 0.4rem }
    .swimming :global(.panel) { row-gap: 0.2rem; padding-block: 0.25rem }
    .sky p { line-height: 1.15 }
  }
}
