.caption {
  display: flex;
  align-items: center;
  gap: 4px;
  min-height: 44px;
  padding: 4px 8px 4px 14px;
  background: var(--card);
}

p { flex: 1; margin: 0; line-height: 1.25 }
strong { margin-right: 4px; color: var(--bulb); font: italic 700 1.15em var(--font-heading) }
button { flex: none }
