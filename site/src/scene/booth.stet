// One stall. It's drawn standing on the origin, and booth.css shows the parts that suit its light.
import icons { Icon }
import ../cast { Trade, icon_of }
import ../rules/diary { Light }

const stripe_width = 16

pub view Booth(trade: Trade, light: Light) {
  <g class="booth {light.name}" style.color={trade.color}>
    <ellipse class="halo" cy="-62" rx="104" ry="96" fill="url(#glow)"/>
    <ellipse class="halo" cy="4" rx="84" ry="16" fill="url(#glow)"/>
    <rect class="inside" x="-47" y="-100" width="94" height="60"/>
    <Keeper/>
    <g class="paintwork">
      <g class="shutter">
        <rect x="-47" y="-100" width="94" height="60"/>
        <path d="M -47 -80 h 94 m -94 9 h 94 m -94 9 h 94 m -94 9 h 94"/>
      </g>
      <path class="timber" d="M -51 -100 h 5 v 60 h -5 Z M 46 -100 h 5 v 60 h -5 Z"/>
      <rect class="counter" x="-51" y="-42" width="102" height="42" rx="2"/>
      <rect class="timber" x="-55" y="-46" width="110" height="6" rx="2"/>
      for stripe in 0..7 {
        <path
          class={if stripe % 2 == 0 { "stripe" } else { "stripe pale" }}
          d="M {12 * stripe - 42} -130 h 12 L {stripe_width * stripe - 40} -102 a 8 7 0 0 1 -16 0 Z"
        />
      }
    </g>
    <g class="sign" transform="translate(-14 -34) scale(1.17)">
      <Icon name={icon_of(trade)} width="24" height="24"/>
    </g>
    for bulb in 0..7 {
      <circle
        class="bulb"
        cx={stripe_width * bulb - 48}
        cy="-90"
        r="3.6"
        style.--stagger="{bulb * 45}ms"
      />
    }
  </g>
}

// When the lights go out, only the eyes are left.
view Keeper() {
  <path class="keeper" d="M -19 -42 q 0 -15 12 -17 a 12 12 0 1 1 14 0 q 12 2 12 17 Z"/>
  <g class="eyes">
    <ellipse cx="-5.5" cy="-69" rx="4.2" ry="5.4"/>
    <ellipse cx="5.5" cy="-69" rx="4.2" ry="5.4"/>
    <path class="pupils" d="M -4.5 -70 v 0.1 M 6.5 -70 v 0.1"/>
  </g>
  <text class="doubt" y="-54">"?"</text>
}
