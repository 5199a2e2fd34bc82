// The page's title, and the buttons beside it.
import icons { Icon }
import ../focus
import ../game
import ./fair_picker { FairPicker }

pub view Masthead() {
  var is_choosing = false

  <header>
    <h1>"What Tripped the Street Fair"</h1>
    <button
      id={focus.fair_name_id}
      class="current-fair"
      aria-haspopup="dialog"
      on.click={@is_choosing = true}
    >
      "{game.ticket.level.title} No. {game.ticket.number}"
      <Icon name={icons.chevron_down}/>
    </button>
  </header>
  if @is_choosing { <FairPicker on.close={@is_choosing = false}/> }
}
