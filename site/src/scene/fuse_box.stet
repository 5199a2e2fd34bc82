// The box at the end of a cord, with its fuse. It's drawn around the origin.
import ../cast { cord_name }
import ../rules/diary { Fate }
import ../rules/verdict { Reading }
import ../wording
import ./layout { box_height, box_width }

pub view FuseBox(cord: Int, rating: Int, fate: Fate, reading: Reading) {
  <g class="fuse-box cord-{cord} {fate.name}">
    <rect
      class="case"
      x={-box_width / 2.0}
      y={-box_height / 2.0}
      width={box_width}
      height={box_height}
      rx="11"
    />
    <text class="name" x="-71" y="-11">{cord_name(cord)}</text>
    <text class="rating" x="71" y="-11">"{rating} A"</text>
    <Meter rating={rating} reading={reading}/>
    <text class="reading" y="24">"carrying {wording.amps(reading.least, reading.most)}"</text>
    <Fuse fate={fate}/>
  </g>
}

// There's a cell for each amp that the fuse can bear, and a last one for too much. Those that the
// notes make sure of are solid, and those that they leave possible are faint.
view Meter(rating: Int, reading: Reading) {
  live pitch = 140.0 / F64(rating + 1)

  for amp in 1..=rating + 1 {
    <rect
      class="cell"
      class.over={amp > rating}
      class.sure={amp <= reading.least}
      class.maybe={reading.least < amp <= reading.most}
      x={@pitch * F64(amp - 1) - if amp > rating { 67.0 } else { 71.0 }}
      y="-2"
      width={@pitch - 2.0}
      height="10"
      rx="2"
    />
  }
}

view Fuse(fate: Fate) {
  <g transform="translate(6 -16)">
    <rect class="glass" x="-13" y="-6" width="26" height="12"/>
    <path class="caps" d="M -18 -7 h 6 v 14 h -6 Z M 12 -7 h 6 v 14 h -6 Z"/>
    if fate == :unknown {
      <text class="doubt" y="5.5">"?"</text>
    } else if fate == :blew {
      <path class="filament" d="M -12 0 l 6 3 M 12 0 l -6 -3"/>
      <circle class="flash" r="34" fill="url(#glow)"/>
      <path
        class="spark"
        d="M 0 -13 l 3 8 l 8 -4 l -5 8 l 7 5 l -9 0 l -2 9 l -4 -8 l -8 3 l 5 -7 l -6 -6 l 9 1 Z"
      />
      <path class="smoke" d="M 0 -16 q -7 -7 0 -13 t 0 -14"/>
    } else {
      <path class="filament" d="M -12 0 q 3 -6 6 0 t 6 0 t 6 0 t 6 0"/>
    }
  </g>
}
