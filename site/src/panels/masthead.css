header { display: flex; flex-wrap: wrap; gap: 4px 8px; align-items: center; padding-block: 10px }
h1 { margin: 0 auto 0 0; color: var(--bulb); font-size: 1.65rem; font-style: italic }

@media (width < 600px) {
  h1 { font-size: 1.45rem }
}
