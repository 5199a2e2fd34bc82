// The dialog in which another puzzle is chosen.
import icons { Icon }
import widgets/dialog
import ../game
import ../rules/levels { Level, Number, Ticket }

table blurb(level: Level) -> Str {
  :green    => "Two cords. A gentle start."
  :market   => "Three cords, and heavier loads."
  :harbor   => "Four cords, three deep."
  :rain     => "Three cords. Some entries say only that something went dark."
  :carnival => "Five cords, and it’s raining again."
}

table emblem(level: Level) -> icons.Drawing {
  :green    => icons.trees
  :market   => icons.store
  :harbor   => icons.anchor
  :rain     => icons.cloud_rain
  :carnival => icons.ferris_wheel
}

pub view FairPicker(on.close) {
  var number: Number? = game.ticket.number

  fn choose(ticket: Ticket) {
    game.open(ticket)
    on.close()
  }

  <dialog.Dialog aria-labelledby="picker-title" on.close={on.close()}>
    <header>
      <h2 id="picker-title">"Choose a fair"</h2>
      <button class="icon ghost" aria-label="Close" on.click={on.close()}>
        <Icon name={icons.x}/>
      </button>
    </header>
    <div class="levels">
      for level in Level.all {
        <LevelButton level={level} on.choose={choose(game.saved.progress.next_unsolved(level, 0))}/>
      }
    </div>
    <form on.submit={if @number is some(number) { choose(Ticket { ..game.ticket, number }) }}>
      <label>
        "Or go to {game.ticket.level.title} No."
        <input inputmode="numeric" value={edit @number}/>
      </label>
      <button disabled={@number is none}>"Go"</button>
    </form>
  </dialog.Dialog>
}

view LevelButton(level: Level, on.choose) {
  live solved = game.saved.progress.solved_count(level)

  <button
    class="plain level level-{level.name}"
    aria-current={level == game.ticket.level}
    on.click={on.choose()}
  >
    <Icon name={emblem(level)} width="28" height="28"/>
    <span class="about">
      <strong>{level.title}</strong>
      <small>"{level.stall_count} stalls. {blurb(level)}"</small>
    </span>
    if @solved > 0 { <span class="badge success">"{@solved} solved"</span> }
  </button>
}
