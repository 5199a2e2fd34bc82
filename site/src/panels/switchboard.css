/* The columns line up with the stalls in the picture. */
.switchboard {
  display: grid;
  grid-auto-columns: minmax(0, 1fr);
  grid-auto-flow: column;
}

label {
  display: flex;
  flex-direction: column;
  gap: 6px;
  align-items: center;
  padding: 10px 2px 16px;
  border-top: 2px solid var(--line);
  text-align: center;
  cursor: pointer;
}

label + label { border-left: 1px solid #ffffff10 }
label:has(:checked) { border-top-color: var(--bulb); background: #ffc8570f }

.title { display: flex; flex-wrap: wrap; gap: 0 5px; align-items: center; justify-content: center; font-size: 0.9rem; font-weight: 700 }
.plug { color: var(--cord); font-size: 0.85rem }
input { margin: 6px 0 0; scale: 1.25 }

@media (width < 820px) {
  .switchboard { grid-auto-flow: row; grid-template-columns: repeat(auto-fill, minmax(108px, 1fr)) }
}
