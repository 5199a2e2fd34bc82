.toolbar { display: flex; flex-wrap: wrap; gap: 8px; align-items: center; margin-top: 10px }

p { flex: 1; margin: 0 4px; font-size: 0.85rem; line-height: 1.2 }
