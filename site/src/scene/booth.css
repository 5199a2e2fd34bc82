.halo { opacity: 0; transition: opacity 0.3s; pointer-events: none }
.inside { fill: #07060f; transition: fill 0.3s }
.keeper { fill: #5b2f1c; opacity: 0; transition: opacity 0.3s }
.eyes, .doubt, .shutter { visibility: hidden }
.eyes { fill: white }
.pupils { stroke: #07060f; stroke-width: 4; stroke-linecap: round }
.doubt { fill: #ffe3a0; font: bold 32px var(--font-heading); text-anchor: middle }

.paintwork { filter: brightness(0.5) saturate(0.7); transition: filter 0.3s }
.shutter rect { fill: #77739a }
.shutter path { stroke: #55517a; stroke-width: 2 }
.timber { fill: #c89460 }
.counter { fill: color-mix(in srgb, currentColor 72%, #1c1030) }
.stripe { fill: currentColor }
.stripe.pale { fill: #fff3dc }
.sign { color: #fff8ea; opacity: 0.7; transition: opacity 0.3s }
.bulb { fill: #4a4568; transition: fill 0.3s }

.off .shutter { visibility: visible }

.lit .halo, .lit .keeper, .lit .sign { opacity: 1 }
.lit .inside { fill: #f7b24a }
.lit .paintwork { filter: brightness(1) saturate(1) }
.lit .bulb { fill: #fffbe0; filter: drop-shadow(0 0 4px #ffd970) }

/* A stall that goes dark lights up first, and then its bulbs fail one after another. */
.dark .paintwork { animation: dim 0.9s var(--wait) backwards }
.dark .halo { animation: sputter 0.9s var(--wait) backwards }
.dark .inside { animation: black-out 0.9s var(--wait) backwards }
.dark .bulb { fill: #2a2640; animation: fail 0.7s calc(var(--wait) + var(--stagger)) backwards }
.dark .eyes { visibility: visible; animation: appear 1.1s var(--wait) backwards, blink 4s 2s infinite }

.unknown .doubt { visibility: visible }
.unknown .inside { fill: #4a3826 }
.unknown .halo { opacity: 0.3 }
.unknown .paintwork { filter: brightness(0.75) saturate(0.8) }
.unknown .bulb:nth-of-type(odd) { fill: #d9b869 }

@keyframes dim {
  0%, 45%, 65% { filter: brightness(1.1) saturate(1) }
  55% { filter: brightness(0.6) saturate(0.7) }
}

@keyframes sputter {
  0%, 45%, 65% { opacity: 1 }
  55% { opacity: 0.2 }
}

@keyframes black-out {
  0%, 45%, 65% { fill: #f7b24a }
  55% { fill: #4a3826 }
}

@keyframes fail {
  0%, 55% { fill: #fffbe0; r: 3.6px }
  70% { fill: white; r: 6px }
}

@keyframes appear {
  0%, 85% { opacity: 0 }
}

@keyframes blink {
  0%, 94%, 100% { opacity: 1 }
  96%, 98% { opacity: 0 }
}
