// The board as this browser has saved it, and what follows from it.
import storage
import extra/undo as versions
import ./example
import ./rules/advice
import ./rules/board { Board }
import ./rules/contests
import ./rules/figures { Measure }
import ./rules/names
import ./rules/reading
import ./rules/shortlist { Shortlist }
import ./rules/standing
import ./scale { Scale }

const board_key = "cooling-funnel"

pub var history = versions.History<Board>.new(max_steps: 200)

// Another tab's change clears the history, or Undo would erase that tab's work.
live saved = storage.slot(
  board_key,
  example.laptop(),
  from_text: reading.read_saved,
  area: :unsent,
  on.outside_change: @history.clear(),
)

// Once a save has failed, the slot keeps this tab's board and takes no other tab's. It only saves
// again while the browser still has the text that it had at that failure.
var text_at_failure: Text? = none
pub var is_overtaken = false
live other_tabs = storage.watch(board_key, on.outside_change: note_if_overtaken())

// A slot moves text that it couldn't read to this key, when it next saves.
const set_aside_key = "{board_key}.unread"

live set_aside = storage.slot<Text>(set_aside_key, "", from_text: as_written, area: :unsent)

fn as_written(text: Str) -> Text? { text }

pub live current = @saved.value

pub live has_unreadable =
  (@saved.is_unreadable and not @is_overtaken) or @set_aside.found is not none

pub live has_failed_to_save = @saved.has_failed
pub live standings = standing.standings(@current)
pub live running = standing.in_running(@standings)
pub live pairings = contests.pair_up(@running)
pub live trials = advice.rank_trials(@running, @pairings.contests, @current.requirements)
pub live shortlist = Shortlist.of(@current)
live scales = Measure.all.map(measure => Scale.across(@current, measure))

// The rules prove this of each way to make or change a board. This notices a way around them.
tested claim names.first_unclear(@current.concepts) is none

pub fn scale_of(measure: Measure) -> Scale { @scales[Int(measure)] }

// Saves a change to the board, as one step for Undo.
pub fn change<R: Owned>(make_change: pure fn(edit Board) -> R) -> ignorable R {
  (before, outcome) = save(it => {
    unchanged = copy it
    (unchanged, make_change(edit it))
  })

  if before != @current { @history.record(before) }
  outcome
}

pub fn undo() {
  catch_up()
  var restored = copy @current
  if @history.undo(edit restored) { put_back(restored) }
}

pub fn redo() {
  catch_up()
  var restored = copy @current
  if @history.redo(edit restored) { put_back(restored) }
}

fn put_back(restored: Board) {
  shown = copy @current
  save(it => if it == shown { it = copy restored })
}

// A slot's `change` never writes over a board that the slot hasn't read. Its `set` does, so that's
// only for when nothing is stored, as after an unreadable board has been discarded.
fn save<R: Owned>(make_change: pure fn(edit Board) -> R) -> R {
  had_failed = @saved.has_failed
  outcome = @saved.change(make_change)
  if @saved.has_failed {
    text = stored_text()
    if not had_failed or text is none { @text_at_failure = text }
    if had_failed and text is none { @saved.set(copy @current) }
  }

  note_if_overtaken()
  outcome
}

// News of another tab's save may still be on its way.
fn catch_up() {
  @saved.read_again()
  note_if_overtaken()
}

fn note_if_overtaken() {
  was_overtaken = @is_overtaken
  @is_overtaken = @saved.has_failed and stored_text() is some(text) and text != @text_at_failure
  if @is_overtaken and not was_overtaken { @history.clear() }
}

fn stored_text() -> Text? { Storage.get(:unsent, board_key) }

// This asks the browser and not the slot, which is out of date in a tab that's been overtaken.
fn unreadable_key() -> Text {
  is_unreadable = stored_text() is some(text) and reading.read_saved(text) is none
  if is_unreadable { board_key } else { set_aside_key }
}

pub fn unreadable_text() -> Text? {
  catch_up()
  Storage.get(:unsent, unreadable_key())
}

// Does nothing unless this is still the text that's there.
pub fn discard_unreadable(text: Str) {
  if unreadable_text() == text { _ = Storage.set(:unsent, unreadable_key(), none) }
}
