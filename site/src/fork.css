/* The card for one current. swimming.css places it, and names the layouts. */

/* The header takes up any slack, so the bars stay put as the lines above them come and go. */
.current { display: flex; flex-direction: column }
.current > header { margin-bottom: auto }
.current > footer { flex-wrap: nowrap }
.current.here { border-color: #ffb59e; box-shadow: 0 0 1.5rem #ff8f7040 }
button { flex: none }
.likeness { font-weight: 600; line-height: 1 }
.tasted { color: var(--gold-text); font-size: 0.87em; line-height: 1.1 }

/* A card has room for its buttons' icons only in the wide layout, or in a tablet's over 44rem wide. */
@media (width <= 44rem), (height <= 34rem), (width <= 62rem) and (height <= 56rem) {
  button :global(svg) { display: none }
}

/* A narrow card, which is half of a narrow window or a third of a low one, has its likeness over its
   bars. Its gaps and padding are its own, so these selectors outweigh the compact layouts'. */
@media (width <= 28rem), (35rem <= width <= 44rem) and (height <= 40rem) {
  :global(.swimming) > .panel.current {
    display: grid;
    grid-template:
      "header header" 1fr
      "tasted tasted"
      "likeness likeness"
      "bars bars"
      "taste swim" / auto auto;
    gap: 0.15em 0;
  }
  header { grid-area: header }
  .tasted { grid-area: tasted }
  .likeness { grid-area: likeness }
  .current > :global(.comparison) { grid-area: bars; margin-block: 0.1em 0.2em }
  .current > footer { display: contents }
  .current footer button { grid-area: taste; justify-self: start; padding-inline: 0.35rem }
  .current footer button.end { grid-area: swim }
}

/* A high-contrast theme drops shadows, and gives every border the same color. */
@media (forced-colors: active) {
  .current.here { outline: 4px solid Highlight; outline-offset: -3px }
  .here h2 { forced-color-adjust: none; background: Highlight; color: HighlightText; outline: 2px solid Highlight }
}
