.page { max-width: 1500px; margin-inline: auto; padding: 0 20px 20px }

main {
  display: grid;
  grid-template-columns: minmax(0, 1fr) 400px;
  gap: 12px 20px;
  align-items: start;
}

.stage { overflow: hidden; border: 1px solid var(--line); border-radius: 14px }
.side { display: grid; grid-template-columns: minmax(0, 1fr); gap: 12px }
