/* It has room for most reasons, which the stage sets aside. It scrolls only if the text is so large
   that it would take over half of the picture too. */
.caption {
  display: flex;
  align-items: safe center;
  gap: 4px;
  min-height: var(--caption-room);
  margin-top: calc(-1 * var(--caption-room));
  overflow-y: auto;
  padding: 4px 8px 4px 14px;
  background: var(--card);
}

[role="status"] { flex: 1 }
p { margin: 0; line-height: 1.3 }
.remark { font-size: 0.85rem }
.fits { color: var(--calm) }
.clashes { color: var(--alarm) }
strong { margin-right: 4px; color: var(--bulb); font: italic 700 1.15em var(--font-heading) }
button { flex: none }

@media (width < 600px) {
  .caption { gap: 0; padding-inline: 10px 2px }
}
