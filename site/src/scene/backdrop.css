.star { fill: #e6e0ff; opacity: 0.7 }
.moon { fill: #f6ecc9 }
.wheel { fill: none; stroke: #8f7fd0; stroke-width: 2; opacity: 0.28 }
.house { fill: #211b48 }
.house.shaded { fill: #1b163e }
.window { fill: #ffffff; opacity: 0.035 }
.street { fill: #15122e }
.cobble { stroke: #262148; stroke-width: 5; stroke-linecap: round }
.raindrop { stroke: #a9c2ff; stroke-linecap: round; opacity: 0.3 }
.rain { animation: fall 0.6s linear infinite }

@keyframes fall {
  to { transform: translateY(120px) }
}
