// The controls under the notebook.
import icons { Icon }
import ../focus
import ../game
import ../hinting
import ../marking { Tool }
import ../rules/numbers { below }
import ../starting_over
import ../switches
import ../writing

pub view Toolbar() {
  // It takes the focus when that has nowhere else to go (focus.stet). Its buttons say
  // `aria-disabled`, since one with a plain `disabled` would drop the focus.
  <div id={focus.toolbar_id} class="toolbar" tabindex="-1">
    if game.is_solved { <FreePlayTools/> } else { <SolvingTools/> }
    <button class="ghost end" aria-disabled={game.book.is_blank()} on.click={starting_over.ask()}>
      "Start over"
    </button>
  </div>
}

view FreePlayTools() {
  <button on.click={switches.switch_on(below(game.trades.size))}>
    <Icon name={icons.zap}/>"Everything on"
  </button>
  <button on.click={switches.switch_on([])}><Icon name={icons.zap_off}/>"Everything off"</button>
}

view SolvingTools() {
  <div class="segmented" role="group" aria-label="What a click does">
    <ToolButton tool={:pick} icon={icons.check} label="Pick"/>
    <ToolButton tool={:cross} icon={icons.slash} label="Cross out"/>
  </div>
  <button id={focus.get_hint_id} on.click={hinting.ask()}>
    <Icon name={icons.lightbulb}/>"Get a hint"
  </button>
  <button aria-disabled={marking.against_lights.is_empty()} on.click={marking.follow_lights()}>
    <Icon name={icons.spotlight}/>"Follow the lights"
  </button>
  <button
    class="icon ghost"
    aria-label="Undo"
    data-tip="Undo"
    aria-disabled={not writing.history.can_undo()}
    on.click={writing.step_back()}
  >
    <Icon name={icons.undo_2}/>
  </button>
  <button
    class="icon ghost"
    aria-label="Redo"
    data-tip="Redo"
    aria-disabled={not writing.history.can_redo()}
    on.click={writing.step_forward()}
  >
    <Icon name={icons.redo_2}/>
  </button>
}

view ToolButton(tool: Tool, icon: icons.Drawing, label: Str) {
  <button aria-pressed={marking.tool == tool} on.click={marking.use_tool(tool)}>
    <Icon name={icon}/>
    {label}
  </button>
}
