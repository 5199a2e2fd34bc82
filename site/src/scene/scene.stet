// The picture of the fair at one moment.
import viewport
import ../game
import ../replay
import ../rules/verdict { read_meter }
import ../switches
import ../wording
import ./backdrop { Backdrop }
import ./booth { Booth }
import ./dragging
import ./fireworks { Fireworks }
import ./fuse_box { FuseBox }
import ./layout { Point, lay_out }
import ./leads { HeldLead, Leads, LoadTag }

live width = layout.width_to_fit(viewport.width, viewport.height, game.trades.size)
live plan = lay_out(game.puzzle.fair, @width)
pub live aspect_ratio = @plan.width / layout.height
live grid = game.puzzle.fair.grid

pub view Scene() {
  <ul class="sr-only" aria-label="The cords">
    for at in 0..@grid.cords.size { <li>{wording.hookup(@grid, at)}</li> }
  </ul>
  <svg
    class="scene"
    viewBox="0 0 {@plan.width} {layout.height}"
    preserveAspectRatio="none"
    role="group"
    aria-label="The fair"
    on.pointermove={dragging.follow(@plan, event)}
    on.pointerup={dragging.finish(@plan, event)}
    on.pointercancel={dragging.cancel()}
  >
    <Backdrop width={@plan.width} is_rainy={game.ticket.level.is_rainy}/>
    if game.is_solved { <Fireworks width={@plan.width}/> }
    <Socket at={@plan.socket}/>
    for at, cord in @grid.cords key at {
      <path class="cord cord-{at}" d={@plan.cord_path(at, cord.parent)}/>
    }
    for stall, options in game.notes key stall {
      <Leads
        plan={@plan}
        stall={stall}
        options={options}
        is_running={replay.moment.running.has(stall)}
      />
    }
    for at, cord in @grid.cords key at {
      <g transform={move_to(@plan.boxes[at])} style.--wait="{wait_for([at])}ms">
        <FuseBox
          cord={at}
          rating={cord.rating}
          fate={replay.moment.fate_of(at)}
          reading={read_meter(@grid, game.notes, replay.moment, at)}
        />
      </g>
    }
    for stall in 0..game.trades.size { <Stall stall={stall}/> }
    if dragging.drag is some(drag) and drag.at is some(at) {
      <HeldLead plan={@plan} stall={drag.stall} to={at}/>
    }
  </svg>
}

view Stall(stall: Int) {
  <g class="stall-{stall}" style.--wait="{wait_for(game.notes[stall].cords)}ms">
    <g transform="{move_to(@plan.stalls[stall])} scale({@plan.stall_scale})">
      <Booth trade={game.trades[stall]} light={replay.moment.light_of(stall)}/>
    </g>
    <g transform={move_to(@plan.roof(stall))}><LoadTag options={game.notes[stall]}/></g>
    <Handle stall={stall}/>
  </g>
}

// The pointer's shortcut to the stall's card. It's replaced when the puzzle is solved, so that the
// drag which solves it doesn't end as a click on the switch.
view Handle(stall: Int) {
  live top = @plan.roof(stall)
  live half = layout.stall_width * @plan.stall_scale / 2.0
  live outline =
    "M {@top.x - @half} {@top.y - 12.0} H {@top.x + @half} V {layout.street_y} H {@top.x - @half} Z"

  if game.is_solved {
    <path class="handle switch" d={@outline} role="presentation" on.click={switches.flip(stall)}/>
  } else {
    <path
      class="handle"
      d={@outline}
      role="presentation"
      on.pointerdown={dragging.begin(stall, event)}
      on.pointermove={}
    />
  }
}

// When several fuses blow, they're shown going one after another, farthest first. This is how many
// milliseconds it takes to get to the first that could cut off these cords.
fn wait_for(cords: [Int]) -> Int {
  turn = replay.moment.known_blown().find_where(fuse => cords.any(cord => @grid.feeds(fuse, cord)))
  (turn else 0) * 500
}

fn move_to(point: Point) -> Text { "translate({point.x} {point.y})" }

// The one socket that the whole fair runs from, on a telegraph pole.
view Socket(at: Point) {
  <g transform={move_to(at)}>
    <path class="pole" d="M -6 -24 h 12 v 452 h -12 Z M -46 -16 h 92 v 6 h -92 Z"/>
    <rect class="socket" x="-15" y="-15" width="30" height="30" rx="6"/>
    <circle class="plug" r="10"/>
  </g>
}
