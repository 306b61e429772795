dialog.help { width: 42rem; max-width: calc(100vw - 1.5rem); padding-bottom: 0; background: #082733 }

/* The help may have to scroll. Its buttons stay in view, so that their focus doesn't skip its top. */
.row { position: sticky; bottom: 0; padding-block: 0.8rem 1.2rem; background: #082733 }
