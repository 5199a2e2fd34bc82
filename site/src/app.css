.page { max-width: 1500px; margin-inline: auto; padding: 0 20px 20px }

header { display: flex; align-items: center; gap: 8px; min-height: 58px }
h1 { margin: 0 auto 0 0; color: var(--bulb); font-size: 1.65rem; font-style: italic }

main {
  display: grid;
  grid-template-columns: minmax(0, 1fr) 400px;
  gap: 12px 20px;
  align-items: start;
}

.stage { overflow: hidden; border: 1px solid var(--line); border-radius: 14px }
