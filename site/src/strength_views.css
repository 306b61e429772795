.strength { display: flex; align-items: center; width: 17rem; min-width: 0; padding-block: 0.55rem }
strong { min-width: 3ch; font-variant-numeric: tabular-nums; text-align: end }
.bar { flex: 1; overflow: hidden; height: 0.6em; border-radius: 0.3em; background: #ffffff24 }
.bar div { height: 100%; background: #8fdcff; transition: width 0.8s ease-out, background-color 0.8s }
.low .bar div { background: #ff8f70 }

:global(button):has(.priced) { padding-block: 0 }
.priced { display: grid; justify-items: center; line-height: 1.1 }
.cost { border-radius: 2px; color: inherit; font-size: 0.7rem; font-weight: 400; font-variant-numeric: tabular-nums }
.too-much { background: #8c1d24; color: white; box-shadow: -2px 0 #8c1d24, 2px 0 #8c1d24 }

/* A high-contrast theme would blank these, so they take its colors. */
@media (forced-colors: active) {
  .bar, .too-much { forced-color-adjust: none }
  .bar { outline: 1px solid CanvasText; background: none }
  .strength .bar div { background: Highlight }
  .too-much { background: CanvasText; color: Canvas; box-shadow: -2px 0 CanvasText, 2px 0 CanvasText }
}
