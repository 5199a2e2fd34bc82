// The line under the picture, which says what it shows.
import icons { Icon }
import ../game
import ../wording

pub view Caption() {
  <div class="caption">
    <p role="status">
      <strong>"{wording.time_of(game.shown_entry)} "</strong>
      {wording.story(game.moment, game.trades)}
    </p>
    <button class="icon ghost small" aria-label="Earlier entry" on.click={game.turn_page(-1)}>
      <Icon name={icons.chevron_left}/>
    </button>
    <button class="icon ghost small" aria-label="Later entry" on.click={game.turn_page(1)}>
      <Icon name={icons.chevron_right}/>
    </button>
  </div>
}
