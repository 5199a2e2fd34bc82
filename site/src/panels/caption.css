.caption {
  display: flex;
  align-items: center;
  gap: 4px;
  min-height: 56px;
  padding: 4px 8px 4px 14px;
  background: var(--card);
}

[role="status"] { flex: 1 }
p { margin: 0; line-height: 1.3 }
.remark { font-size: 0.85rem }
.fits { color: var(--calm) }
.clashes { color: var(--alarm) }
strong { margin-right: 4px; color: var(--bulb); font: italic 700 1.15em var(--font-heading) }
button { flex: none }

/* The words wrap here, and the picture shouldn't jump when they change. */
@media (width < 600px) {
  .caption { min-height: 136px; gap: 0; padding-inline: 10px 2px }
}
