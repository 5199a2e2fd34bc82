.hint { border-color: var(--bulb); box-shadow: 0 4px 24px #000000aa }
