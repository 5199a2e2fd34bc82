/* There's room for a long reason, so that the picture and the cards don't jump when one comes. */
.caption {
  display: flex;
  align-items: center;
  gap: 4px;
  min-height: 64px;
  padding: 4px 8px 4px 14px;
  background: var(--card);
}

[role="status"] { flex: 1 }
p { margin: 0; line-height: 1.3 }
.remark { font-size: 0.85rem }
.fits { color: var(--calm) }
.clashes { color: var(--alarm) }
strong { margin-right: 4px; color: var(--bulb); font: italic 700 1.15em var(--font-heading) }
button { flex: none }

@media (1040px <= width < 1280px) {
  .caption { min-height: 96px }
}

@media (width < 600px) {
  .caption { min-height: 152px; gap: 0; padding-inline: 10px 2px }
}

@media (width < 360px) {
  .caption { min-height: 184px }
}
