// The board as this browser has saved it, and what follows from it.
import storage
import extra/undo as versions
import ./example
import ./rules/advice
import ./rules/board { Board }
import ./rules/contests
import ./rules/figures { Measure }
import ./rules/names
import ./rules/reading
import ./rules/shortlist { Shortlist }
import ./rules/standing
import ./scale { Scale }

const board_key = "cooling-funnel"

pub var history = versions.History<Board>.new(max_steps: 200)

// Another tab's change clears the history, or Undo would erase that tab's work.
live saved = storage.slot(
  board_key,
  example.laptop(),
  from_text: reading.read_saved,
  area: :unsent,
  on.outside_change: @history.clear(),
)

// A slot moves text that it couldn't read to this key, when it next saves.
const set_aside_key = "{board_key}.unread"

live set_aside = storage.slot<Text>(set_aside_key, "", from_text: as_written, area: :unsent)

fn as_written(text: Str) -> Text? { text }

pub live current = @saved.value
pub live has_unreadable = @saved.is_unreadable or @set_aside.found is not none
pub live has_failed_to_save = @saved.has_failed
pub live standings = standing.standings(@current)
pub live running = standing.in_running(@standings)
pub live pairings = contests.pair_up(@running)
pub live trials = advice.rank_trials(@running, @pairings.contests, @current.requirements)
pub live shortlist = Shortlist.of(@current)
live scales = Measure.all.map(measure => Scale.across(@current, measure))

// The rules prove this of each way to make or change a board. This notices a way around them.
tested claim names.first_unclear(@current.concepts) is none

pub fn scale_of(measure: Measure) -> Scale { @scales[Int(measure)] }

// Saves a change to the board, as one step for Undo.
pub fn change<R: Owned>(make_change: pure fn(edit Board) -> R) -> ignorable R {
  (before, outcome) = @saved.change(it => {
    unchanged = copy it
    (unchanged, make_change(edit it))
  })

  if before != @current { @history.record(before) }
  outcome
}

// These two read the board again first, since news of another tab's save may still be on its way.
pub fn undo() {
  @saved.read_again()
  var restored = copy @current
  if @history.undo(edit restored) { @saved.set(restored) }
}

pub fn redo() {
  @saved.read_again()
  var restored = copy @current
  if @history.redo(edit restored) { @saved.set(restored) }
}

fn unreadable_key() -> Text {
  if @saved.is_unreadable { board_key } else { set_aside_key }
}

pub fn unreadable_text() -> Text? {
  @saved.read_again()
  Storage.get(:unsent, unreadable_key())
}

// Does nothing unless this is still the text that's there.
pub fn discard_unreadable(text: Str) {
  if unreadable_text() == text { _ = Storage.set(:unsent, unreadable_key(), none) }
}
