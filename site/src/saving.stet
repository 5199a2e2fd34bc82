// Keeps the player's progress in the browser, and the same in every tab. This also tells when
// there are notes that aren't saved, and starts afresh if the saved ones can't be read.
import json
import storage
import widgets/toasts
import ./rules/levels { Ticket }
import ./rules/notebook { Notebook }
import ./rules/progress { Progress }

const storage_key = "street-fair"

// The page has one of these, `game.saved`. It raises `on.outside_change` when it takes in another
// tab's save, which may be partway through one of its own.
pub helper saved_progress(on.outside_change) {
  // The progress as this tab has it. A change is made here even if it can't be saved.
  live in_tab = storage.slot(
    storage_key,
    Progress {},
    shows_notice: false,
    on.outside_change: on.outside_change(),
  )

  // What the browser really holds. `in_tab` parts from it when a save fails, or the text is
  // garbled. It's left as text, so that it's only decoded then.
  live in_browser = storage.slot(storage_key, "", from_text: read_as_is, to_text: write_as_is)

  pub live progress = @in_tab.value

  pub live has_unsaved_notes = (@in_tab.has_failed or @in_tab.is_unreadable)
    and not @progress.is_kept_in(json.try_decode<Progress>(@in_browser.value) else Progress {})

  // Replaces the notebook that the player has `seen`. Returns false if another tab had got there
  // first, and then this tab has that one's notes.
  pub fn write(ticket: Ticket, seen: Notebook, changed: Notebook, is_solved: Bool) -> Bool {
    @in_tab.change(it => it.write(ticket, seen, changed, is_solved))
  }

  // Opening a fair is a visit's first save, so that's when text which can't be read is dealt with.
  pub fn begin_fair(ticket: Ticket) {
    if @has_lost_notes { start_afresh(ticket) } else { save_as_latest(ticket) }
  }

  fn save_as_latest(ticket: Ticket) {
    code = ticket.code()
    @in_tab.change(it => it.latest = code)
  }

  // Text that's garbled later loses nothing, since this tab has read the notes by then.
  live has_lost_notes = @in_tab.is_unreadable and @in_tab.found is none

  fn start_afresh(ticket: Ticket) {
    toasts.show(
      "Your saved notes couldn’t be read, so the page has started afresh.",
      kind: :warning,
      duration: 0s,
    )

    save_as_latest(ticket)

    // A save first copies the old text aside. With no room for that, the text has to go, or it
    // would block every save and be reported on every visit. Without `set`, the slot would take its
    // removal for another tab's work, and refuse to save over that.
    if @in_tab.has_failed {
      _ = Storage.set(:local, storage_key, none)
      @in_tab.set(@progress)
    }
  }
}

fn read_as_is(text: Str) -> Text? { text }
fn write_as_is(text: Text) -> Text { text }
