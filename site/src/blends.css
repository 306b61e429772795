ul { margin: 0; padding: 0; list-style: none }
li { margin: 0 }
b { color: var(--foreground); font-weight: 500; font-variant-numeric: tabular-nums; text-align: end }

.blend { display: flex; align-items: center; gap: 1em }
.blend li { display: flex; justify-content: space-between; gap: 0.8em; line-height: 1.4 }

.drop { position: relative; flex: none; width: 5.6em; aspect-ratio: 1; overflow: hidden; border-radius: 50%; box-shadow: 0 0 1.6em #fff3 }
.drop svg { position: absolute; inset: -20%; width: 140%; max-width: none; height: 140%; filter: blur(0.4em); animation: swirl 24s linear infinite }
.drop circle { fill: none; stroke-width: 58 }
.drop::after {
  content: "";
  position: absolute;
  inset: 0;
  background: radial-gradient(circle at 32% 26%, #fffa, #fff0 26%, #0000 55%, #01202c99);
}

@keyframes swirl { to { rotate: 1turn } }

.comparison { display: grid; gap: 0.3rem }
.comparison li { display: grid; grid-template-columns: 2.9em 1fr 2.4em; align-items: center; gap: 0.3em }
.track { position: relative; overflow: hidden; height: 1.1rem; border-radius: 3px; background: #ffffff0d }
.track span { position: absolute; inset: 0 auto 0 0; border-radius: 3px }
.sampled { opacity: 0.35 }
.track .sampled, .track .shared { inset-block: 4px; background: currentcolor; transition: width 0.8s ease-out }
.remembered { box-shadow: inset 0 0 0 1.5px currentcolor; background: #0005 }

.strip { display: flex; height: 6px; overflow: hidden; border-radius: 3px }
.strip span { background: currentcolor; transition: width 0.8s ease-out }

/* The drop and the bars shrink, to make room in the swimming screen's smaller windows. */
@media (max-width: 24rem) { .drop { width: 4em } }

@media (max-width: 62rem) and (max-height: 42rem), (max-height: 34rem) {
  .comparison { gap: 0.1rem; line-height: 1 }
  .track { height: 0.85rem }
}

@media (prefers-reduced-motion: reduce) { .drop svg { animation: none } }

/* A high-contrast theme would blank these. The bars take its colors, with stripes for what spills
   past an outline. The strip keeps the flavors' own, edged in black, since chalk is nearly white. */
@media (forced-colors: active) {
  .track, .strip { forced-color-adjust: none }
  .track { background: none; color: Highlight }
  .remembered { background: none; color: CanvasText }
  .track .sampled { opacity: 1; background: repeating-linear-gradient(90deg, currentcolor 0 2px, #0000 0 5px) }
  .strip { gap: 2px; outline: 1px solid black; background: black }

  /* Highlight can be translucent, and the stripes run on under this bar. */
  .track .shared { background: linear-gradient(currentcolor, currentcolor) Canvas }
}
