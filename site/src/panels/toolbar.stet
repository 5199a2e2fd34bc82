// The controls under the notebook.
import icons { Icon }
import ../hinting
import ../rules/numbers { below }
import ../game { Tool }

pub view Toolbar() {
  <div class="toolbar">
    if game.is_solved { <FreePlayTools/> } else { <SolvingTools/> }
  </div>
}

view FreePlayTools() {
  <button on.click={game.switch_on(below(game.trades.size))}>
    <Icon name={icons.zap}/>"Everything on"
  </button>
  <button on.click={game.switch_on([])}><Icon name={icons.zap_off}/>"Everything off"</button>
}

view SolvingTools() {
  <div class="segmented" role="group" aria-label="What a click does">
    <ToolButton tool={:pick} icon={icons.check} label="Pick"/>
    <ToolButton tool={:cross} icon={icons.slash} label="Cross out"/>
  </div>
  <p class="muted">"Each stall is on one cord, and draws 1 to {game.puzzle.fair.max_load} amps."</p>
  <button on.click={hinting.ask()}><Icon name={icons.lightbulb}/>"Get a hint"</button>
}

view ToolButton(tool: Tool, icon: icons.Drawing, label: Str) {
  <button aria-pressed={game.tool == tool} on.click={game.use_tool(tool)}>
    <Icon name={icon}/>
    {label}
  </button>
}
