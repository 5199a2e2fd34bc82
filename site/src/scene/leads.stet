// The leads from a stall to the cords, as the player's notes have them.
import ../rules/options { Options }
import ../wording
import ./layout { Layout, Point }

// A lead is drawn faintly to each cord that's left, once some have been ruled out.
pub view Leads(plan: Layout, stall: Int, options: Options, is_running: Bool) {
  if options.cords.size < plan.boxes.size {
    for cord in options.cords {
      <path
        class="lead lead-{stall} cord-{cord}"
        class.unsure={options.cords.size > 1}
        class.idle={not is_running}
        d={plan.lead_path(stall, plan.outlet(cord, stall))}
      />
    }
  }
}

// A lead that's being dragged. It takes the color of the box that it's over.
pub view HeldLead(plan: Layout, stall: Int, to: Point) {
  live from = plan.roof(stall)

  <g class={if plan.box_at(to) is some(cord) { "held-lead cord-{cord}" } else { "held-lead" }}>
    <path d="M {@from.x} {@from.y - 11.0} C {@from.x} {@from.y - 60.0} {to.x} {to.y + 80.0} {to.x} {to.y}"/>
    <g transform="translate({to.x} {to.y})">
      <path d="M -5 -8 v -9 M 5 -8 v -9"/>
      <rect x="-11" y="-9" width="22" height="20" rx="6"/>
    </g>
  </g>
}

// The tag that hangs over a stall. It has the stall's load, or the range that's left, and
// takes the color of its cord.
pub view LoadTag(options: Options) {
  <g
    class={if options.cords is [cord] { "load-tag cord-{cord}" } else { "load-tag" }}
    class.known={options.loads.size == 1}
  >
    <rect x="-26" y="-11" width="52" height="22" rx="11"/>
    <text y="5">{wording.amps(options.loads.min() else 0, options.loads.max() else 0)}</text>
  </g>
}
