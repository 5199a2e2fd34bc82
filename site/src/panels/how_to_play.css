ul { display: grid; gap: 5px; margin: 0; padding-left: 18px; color: #cfc9e8; list-style: disc }
li::marker { color: var(--bulb) }
details { padding: 0; border: 0 }
details p { margin-block: 6px }
