.scene { flex: 1 0 50%; width: 100%; min-height: 0; user-select: none }

.pole { fill: #2e2554 }
.socket { fill: #8f89b8 }
.plug { fill: #ece8f7; stroke: #55506b; stroke-width: 2 }
.cord { fill: none; stroke: var(--cord); stroke-width: 6; stroke-linecap: round }

.handle { fill: transparent; cursor: grab }
.handle:active { cursor: grabbing }
.handle.switch { cursor: pointer }
