// The keyboard's shortcuts.
import widgets/shortcuts { Command }
import ./focus
import ./game
import ./hinting
import ./marking
import ./replay
import ./scene/dragging
import ./writing

pub type Action = earlier | later | swap_tool | hint | follow_lights | undo | redo | drop_lead

// These never change. As constants, the proof in app.stet would have to show that their keys parse.
var browsing: List<Command<Action>> = [
  Command { id: :earlier, label: "Earlier entry", keys: "," },
  Command { id: :later, label: "Later entry", keys: "." },
]

var solving: List<Command<Action>> = [
  Command { id: :swap_tool, label: "Swap Pick and Cross out", keys: "x" },
  Command { id: :hint, label: "Get a hint", keys: "h" },
  Command { id: :follow_lights, label: "Follow the lights", keys: "l" },
  Command { id: :undo, label: "Undo", keys: "mod+z" },
  Command { id: :redo, label: "Redo", keys: "mod+shift+z" },
  Command { id: :drop_lead, label: "Let go of a dragged lead", keys: "escape" },
]

pub live available = if game.is_solved { @browsing } else { @browsing + @solving }

pub fn perform(chosen: Action) {
  // A key may remove what has the focus, or be pressed while nothing has it.
  focus.keep()

  match chosen {
    :earlier => replay.turn_page(-1)
    :later => replay.turn_page(1)
    :swap_tool => marking.use_tool(if marking.tool == :pick { :cross } else { :pick })
    :hint => hinting.ask()
    :follow_lights => marking.follow_lights()
    :undo => writing.step_back()
    :redo => writing.step_forward()
    :drop_lead => dragging.cancel()
  }
}
