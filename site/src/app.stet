// A logic puzzle, in which the player works out how a street fair is wired.
import widgets/dialog
import widgets/shortcuts
import widgets/toasts
import widgets/tooltips
import ./commands
import ./game
import ./hinting
import ./panels/caption { Caption }
import ./panels/closing { Closing }
import ./panels/diary_table { Diary }
import ./panels/hint_panel { HintPanel }
import ./panels/how_to_play { HowToPlay }
import ./panels/masthead { Masthead }
import ./panels/reminder { Reminder }
import ./panels/save_warning { SaveWarning }
import ./panels/stall_cards { StallCards }
import ./panels/sum_sheet { SumSheet }
import ./panels/switchboard { Switchboard }
import ./panels/toolbar { Toolbar }
import ./scene/scene { Scene }
import ./scrolling
import ./writing

// No button, key or task starts a fair over unless the player has agreed to it.
claim before writing.start_over(_) { dialog.confirm returned true }

view Page() {
  var listener = shortcuts.Listener()

  <div
    class="page"
    style.min-height="{scrolling.least_length}px"
    on.keydown={
      if @listener.press(event, commands.available) is some(chosen) { commands.perform(chosen) }
    }
  >
    <Masthead/>
    if game.saved.has_unsaved_notes { <SaveWarning/> }
    <main key={game.ticket}>
      <div class="stage" style.aspect-ratio="{scene.aspect_ratio}">
        <Caption/>
        <Scene/>
      </div>
      <div class="side">
        <Diary/>
        <SumSheet/>
        <Notice/>
      </div>
      <div class="desk">
        <div class="cards">
          if game.is_solved { <Switchboard/> } else { <StallCards/> }
        </div>
        <Toolbar/>
        if hinting.hint is none { <Reminder/> }
      </div>
    </main>
    <dialog.ConfirmDialog/>
    <toasts.ToastList/>
    <tooltips.Tooltips/>
  </div>
}

view Notice() {
  if game.is_solved {
    <Closing/>
  } else {
    if hinting.hint is some(hint) {
      // A hint would cover the reminder, so they go together.
      <div class="dock">
        <Reminder/>
        <HintPanel hint={hint}/>
      </div>
    }

    // It's only hidden, so that the focus can come back to it (focus.stet).
    <HowToPlay hidden={hinting.hint is not none}/>
  }
}
