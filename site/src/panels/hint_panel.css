/* It stays in view, and has a place of its own at the end, so that all can be scrolled clear of it. */
.hint { position: sticky; bottom: 10px; z-index: 5; border-color: var(--bulb); box-shadow: 0 4px 24px #000000aa }
