.case { fill: #0f0d24; stroke: var(--cord); stroke-width: 2.5 }
.blew .case { fill: #3a1420 }
.name, .rating { fill: var(--cord); font-size: 15px; font-weight: 700 }
.rating { fill: white; text-anchor: end }
.reading { fill: #cfc9e8; font-size: 13px; text-anchor: middle }

.cell { --color: var(--bulb); fill: var(--color); fill-opacity: 0.08; transition: fill-opacity 0.3s }
.cell.over { --color: #ff4d3d; stroke: var(--color); stroke-opacity: 0.7 }
.cell.maybe { fill-opacity: 0.36 }
.cell.sure { fill-opacity: 1 }

.glass { fill: #ffffff22 }
.doubt { fill: var(--bulb); font-size: 15px; font-weight: 700; text-anchor: middle }
.caps { fill: #b4b0c8 }
.filament { fill: none; stroke: var(--bulb); stroke-width: 1.5 }
.spark { fill: var(--bulb); animation: pop 0.7s var(--wait) backwards }
.flash { opacity: 0.5; animation: pop 0.7s var(--wait) backwards }
.smoke {
  fill: none;
  stroke: #cfc9e8;
  stroke-width: 4;
  stroke-linecap: round;
  opacity: 0;
  animation: drift 2.6s calc(var(--wait) + 0.6s) infinite;
}

@keyframes pop {
  0%, 50% { transform: scale(0) }
  70% { transform: scale(2.4) }
}

@keyframes drift {
  25% { opacity: 0.45 }
  to { transform: translateY(-16px) }
}
