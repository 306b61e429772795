.title {
  display: grid;
  place-content: space-between center;
  justify-items: center;
  gap: 1rem;
  min-height: 100dvh;
  padding: 10dvh 0.8rem 4dvh;
  pointer-events: none;
}

header { text-align: center; text-shadow: 0 2px 1.2rem #03253d, 0 1px 3px #03253d80 }
h1 { font-size: clamp(2.2rem, min(9vw, 12dvh), 5.6rem); line-height: 1.1 }
header p { max-width: 32rem; margin: 0.7rem auto 0; font: italic clamp(1.05rem, 3vmin, 1.4rem)/1.35 var(--font-heading); text-wrap: balance }

.panel { display: flex; flex-wrap: wrap; justify-content: center; gap: 1rem 2.5rem; padding: 1.1rem 1.4rem }
section { display: grid; align-content: space-between; gap: 0.7rem; max-width: 24rem }
.memory { align-self: start }
.segmented { display: flex; width: 100%; background: #0005 }
.segmented button { flex: 1; padding-inline: 0.4rem; border: 0 }
.about { min-height: 2lh; color: #cfe2e7 }
footer { display: flex; flex-wrap: wrap; gap: 0.5rem }
footer button { flex: auto; min-height: 2.6rem }

/* In a high-contrast theme, the look marks the chosen size. */
@media (forced-colors: none) {
  .segmented button { background: none; color: var(--muted-text) }
  .segmented button[aria-pressed="true"] { background: #ffffff2e; color: white }
}

@media (max-width: 40rem), (max-height: 34rem) {
  .title { padding-block: 5dvh 0.8rem }
  .panel { gap: 0.7rem 1.5rem; padding: 0.8rem; font-size: 0.85rem }
}
