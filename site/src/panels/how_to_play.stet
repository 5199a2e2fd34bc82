// The rules, which stay beside the diary unless something else needs the room.
import widgets/shortcuts
import ../commands
import ../game

pub view HowToPlay(...section) {
  <section class="notice" ...>
    <h2>"How to play"</h2>
    <p>
      "The whole fair runs from one socket, and fuses have been blowing all evening. Work out "
      <strong>"which cord each stall is on"</strong>
      " and "
      <strong>"how many amps it draws"</strong>
      ", from 1 to {game.puzzle.fair.max_load}."
    </p>
    <ul>
      <li>"A fuse carries the running stalls on its own cord, and on every cord beyond it."</li>
      <li>"It holds at its rating. Any more and it blows, and everything beyond it goes dark."</li>
      <li>
        "The farthest fuses go first. What they cut off doesn’t count against the nearer ones."
      </li>
      <li>
        "Each entry starts with fresh fuses. One answer fits them all, and you needn’t guess."
      </li>
      <li>
        "The sums say what each entry means in amps, going by your notes and the lights. A sum leaves the sheet once it holds for every load that’s still open."
      </li>
      <li>
        "Follow the lights crosses out the cords that disagree with the shown entry’s lights. It leaves the amps to you."
      </li>
    </ul>
    <details>
      <summary>"Shortcuts"</summary>
      <p>
        "Right-click or Shift-click to cross something out. With a mouse, drag a stall to a fuse box to plug it in."
      </p>
      <shortcuts.Sheet commands={commands.available}/>
    </details>
  </section>
}
