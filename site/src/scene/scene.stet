// The picture of the fair at one moment.
import ../cast { Trade }
import ../rules/clash { Options }
import ../rules/verdict { read_meter }
import ./leads { Leads, LoadTag }
import ../rules/diary { Entry }
import ../rules/puzzle { Fair }
import ./backdrop { Backdrop }
import ./booth { Booth }
import ./fuse_box { FuseBox }
import ./layout { Point, lay_out }

pub view Scene(fair: Fair, trades: [Trade], is_rainy: Bool, moment: Entry, notes: [Options]) {
  live plan = lay_out(fair, 960.0)

  <svg class="scene" viewBox="0 0 {@plan.width} {layout.height}" role="group" aria-label="The fair">
    <Backdrop width={@plan.width} is_rainy={is_rainy}/>
    <Socket at={@plan.socket}/>
    for at, cord in fair.grid.cords key at {
      <path class="cord cord-{at}" d={@plan.cord_path(at, cord.parent)}/>
    }
    for stall, options in notes key stall {
      <Leads plan={@plan} stall={stall} options={options} is_running={moment.running.has(stall)}/>
    }
    for at, cord in fair.grid.cords key at {
      <g transform={move_to(@plan.boxes[at])}>
        <FuseBox
          cord={at}
          rating={cord.rating}
          fate={moment.fate_of(at)}
          reading={read_meter(fair.grid, notes, moment, at)}
        />
      </g>
    }
    for stall, trade in trades key stall {
      <g
        class="stall-{stall}"
        transform="{move_to(@plan.stalls[stall])} scale({@plan.stall_scale})"
      >
        <Booth trade={trade} light={moment.light_of(stall)}/>
      </g>
      <g transform={move_to(@plan.roof(stall))}><LoadTag options={notes[stall]}/></g>
    }
  </svg>
}

fn move_to(point: Point) -> Text { "translate({point.x} {point.y})" }

// The one socket that the whole fair runs from, on a telegraph pole.
view Socket(at: Point) {
  <g transform={move_to(at)}>
    <path class="pole" d="M -6 -24 h 12 v 430 h -12 Z M -46 -16 h 92 v 6 h -92 Z"/>
    <rect class="socket" x="-15" y="-15" width="30" height="30" rx="6"/>
    <circle class="plug" r="10"/>
  </g>
}
