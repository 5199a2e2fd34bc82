.hint { border-color: var(--bulb); box-shadow: var(--floating-shadow) }
