// The sky, the houses and the street, none of which is part of the puzzle.
import random
import ./layout { height, street_y }

data House { x: F64, width: F64, top: F64, gable: F64 }

// The same scatter is wanted each time, so these have fixed seeds.
fn houses_along(width: F64) -> List<House> {
  var rng = random.new(4), houses = List<House>(), x = -30.0
  while x < width {
    house = House {
      x,
      width: 96.0 + 24.0 * F64(rng.below(3)),
      top: 92.0 + 90.0 * rng.float(),
      gable: 24.0 + 30.0 * rng.float(),
    }

    houses.push(house)
    x += house.width
  }

  houses
}

fn stars_across(width: F64) -> List<(F64, F64)> {
  var rng = random.new(2)
  List.filled_by(46, _ => (width * rng.float(), 150.0 * rng.float()))
}

pub view Backdrop(width: F64, is_rainy: Bool) {
  <defs>
    <linearGradient id="sky" x2="0" y2="1">
      <stop stop-color="#14113a"/>
      <stop offset="0.5" stop-color={if is_rainy { "#2c3560" } else { "#4a2a6b" }}/>
    </linearGradient>
    <radialGradient id="glow">
      <stop stop-color="#ffc857" stop-opacity="0.55"/>
      <stop offset="1" stop-color="#ff9d3c" stop-opacity="0"/>
    </radialGradient>
    <pattern id="cobbles" width="36" height="16" patternUnits="userSpaceOnUse">
      <path class="cobble" d="M 4 4 h 10 m 8 0 h 10 M -5 12 h 10 m 8 0 h 10 m 8 0 h 10"/>
    </pattern>
    <pattern id="rain" width="70" height="120" patternUnits="userSpaceOnUse">
      <path class="raindrop" d="M 12 6 l -3 18 M 47 40 l -3 18 M 28 78 l -3 18 M 64 96 l -3 18"/>
    </pattern>
  </defs>
  <rect width={width} height={height} fill="url(#sky)"/>
  if not is_rainy {
    for at, (x, y) in stars_across(width) key at {
      <circle class="star" cx={x} cy={y} r={if at % 5 == 0 { 1.5 } else { 0.8 }}/>
    }
    <path class="moon" d="M {width - 70.0} 22 a 24 24 0 1 0 26 32 a 21 21 0 0 1 -26 -32"/>
  }
  <BigWheel/>
  for at, house in houses_along(width) key at {
    <HouseFront house={house} is_shaded={at % 2 == 0}/>
  }
  <rect class="street" y={street_y - 22.0} width={width} height="40"/>
  <rect y={street_y - 22.0} width={width} height="40" fill="url(#cobbles)"/>
  if is_rainy {
    <rect class="rain" y="-120" width={width} height={height + 120.0} fill="url(#rain)"/>
  }
}

view BigWheel() {
  <g transform="translate(96 128)">
    <g class="wheel">
      <circle r="92"/>
      <circle r="60"/>
      for spoke in 0..12 {
        <path d="M 0 0 v -92 a 6 6 0 1 0 -0.1 0" transform="rotate({spoke * 30})"/>
      }
    </g>
  </g>
}

view HouseFront(house: House, is_shaded: Bool) {
  live half = house.width / 2.0

  <g class="house" class.shaded={is_shaded} transform="translate({house.x} {house.top})">
    <path d="M 0 0 l {@half} {-house.gable} L {house.width} 0 V {height} H 0 Z"/>
    for floor in 0..4 {
      for side, x in [@half - 30.0, @half + 12.0] key side {
        <rect class="window" x={x} y={16 + 58 * floor} width="18" height="28" rx="2"/>
      }
    }
  </g>
}
