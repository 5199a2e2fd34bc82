// The leads from a stall to the cords, as the player's notes have them.
import ../rules/clash { Options }
import ../wording
import ./layout { Layout }

// A lead is drawn faintly to each cord that's left, once some have been ruled out.
pub view Leads(plan: Layout, stall: Int, options: Options, is_running: Bool) {
  if options.cords.size < plan.boxes.size {
    for cord in options.cords {
      <path
        class="lead lead-{stall} cord-{cord}"
        class.unsure={options.cords.size > 1}
        class.idle={not is_running}
        d={plan.lead_path(stall, plan.outlet(cord, stall))}
      />
    }
  }
}

// The tag that hangs over a stall. It has the stall's load, or the range that's left, and
// takes the color of its cord.
pub view LoadTag(options: Options) {
  <g
    class={if options.cords is [cord] { "load-tag cord-{cord}" } else { "load-tag" }}
    class.known={options.loads.size == 1}
  >
    <rect x="-26" y="-11" width="52" height="22" rx="11"/>
    <text y="5">{wording.amps(options.loads.min() else 0, options.loads.max() else 0)}</text>
  </g>
}
