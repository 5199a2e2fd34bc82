/* It stays in view, and has a place of its own at the top, so that all can be scrolled clear of it. */
.alert { position: sticky; top: 4px; z-index: 5; margin: 0 0 10px; box-shadow: var(--floating-shadow) }
