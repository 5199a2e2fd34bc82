// The line under the picture, which says what it shows.
import icons { Icon }
import ../game
import ../replay
import ../rules/places { on_places }
import ../wording

pub view Caption() {
  if game.is_solved { <Bulletin/> } else { <EntryCaption/> }
}

view Bulletin() {
  <div class="caption">
    <div role="status">
      <p class="story"><strong>"Solved! "</strong>{wording.bulletin(replay.moment, game.trades)}</p>
      <p class="remark muted">
        "Click any stall to switch it on or off. The warden has plenty of spare fuses."
      </p>
    </div>
  </div>
}

view EntryCaption() {
  <div class="caption">
    <div role="status">
      <p class="story">
        <strong>"{wording.time_of(replay.shown_entry)} "</strong>
        {wording.story(replay.moment, game.trades)}
      </p>
      <Remark/>
    </div>
    <button class="icon ghost small" aria-label="Earlier entry" on.click={replay.turn_page(-1)}>
      <Icon name={icons.chevron_left}/>
    </button>
    <button class="icon ghost small" aria-label="Later entry" on.click={replay.turn_page(1)}>
      <Icon name={icons.chevron_right}/>
    </button>
  </div>
}

view Remark() {
  <p class="remark muted">
    match game.verdicts[replay.shown_entry] {
      :undecided => {}
      :fits => <span class="fits">"Your notes fit this entry. "</span>
      :clashes(clash, shares) => {
        <span class="clashes">
          "{wording.objection(clash, shares, game.puzzle.fair.grid, game.trades)} "
        </span>
      }
    }
    if replay.moment.report == :smudged {
      "The meters show the loads before any fuse blew."
    } else if on_places(game.puzzle.fair.grid, game.notes, replay.moment) is none {
      "The meters show what your notes allow, ignoring the lights."
    } else {
      "The meters show what your notes and the lights allow."
    }
  </p>
}
