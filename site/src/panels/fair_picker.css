header { display: flex; align-items: center; justify-content: space-between }
h2 { margin: 0; font: italic 700 1.5rem var(--font-heading) }

.levels { display: grid; gap: 6px; margin-block: 12px }

.level {
  display: flex;
  gap: 14px;
  align-items: center;
  padding: 10px 14px;
  border: 1px solid var(--line);
  border-radius: var(--radius);
  text-align: start;
  white-space: normal;
}

.level:hover { background: #ffffff10 }
.level[aria-current="true"] { border-color: var(--bulb) }
.level :global(svg) { flex: none; width: 28px; height: 28px; color: var(--bulb) }
.about { display: grid; flex: 1 }
small { color: var(--muted-foreground) }

form, label { display: flex; flex-flow: row wrap; gap: 8px; align-items: center }
input { width: 5.5em }

@media (forced-colors: active) {
  .level[aria-current="true"] { border-color: Highlight }
}
