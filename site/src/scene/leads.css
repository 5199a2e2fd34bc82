.lead { fill: none; stroke: var(--cord); stroke-width: 3; stroke-linecap: round; transition: opacity 0.3s }
.lead.unsure { stroke-width: 2; stroke-dasharray: 1 7; opacity: 0.7 }
.lead.idle { opacity: 0.3 }

.load-tag rect { fill: #0f0d24; stroke: var(--cord, #6c66a3); stroke-width: 2 }
.load-tag text { fill: #cfc9e8; font-size: 14px; font-weight: 700; text-anchor: middle }
.load-tag.known rect { fill: var(--cord, var(--bulb)); stroke: var(--cord, var(--bulb)) }
.load-tag.known text { fill: #17132f }

.held-lead { color: var(--cord, var(--bulb)); pointer-events: none }
.held-lead path { fill: none; stroke: currentColor; stroke-width: 3.5; stroke-linecap: round }
.held-lead rect { fill: currentColor; stroke: #0f0d24; stroke-width: 2 }
