// The board as this browser has saved it, and what follows from it.
import storage
import extra/undo as versions
import ./example
import ./rules/advice
import ./rules/board { Board }
import ./rules/contests
import ./rules/figures { Measure }
import ./rules/names
import ./rules/reading
import ./rules/standing
import ./scale { Scale }

pub var history = versions.History<Board>.new(max_steps: 200)

// Another tab's change clears the history, or Undo would erase that tab's work.
live saved = storage.slot(
  "cooling-funnel",
  example.laptop(),
  from_text: reading.read_saved,
  area: :unsent,
  on.outside_change: @history.clear(),
)

pub live current = @saved.value
pub live is_unreadable = @saved.is_unreadable
pub live has_failed_to_save = @saved.has_failed
pub live standings = standing.standings(@current)
pub live running = standing.in_running(@standings)
pub live pairings = contests.pair_up(@running)
pub live trials = advice.rank_trials(@running, @pairings.contests, @current.requirements)
live scales = Measure.all.map(measure => Scale.across(@current, measure))

// The rules prove this of each way to make or change a board. This notices a way around them.
tested claim names.first_unclear(@current.concepts) is none

pub fn scale_of(measure: Measure) -> Scale { @scales[Int(measure)] }

// Saves a change to the board, as one step for Undo.
pub fn change<R: Owned>(make_change: pure fn(edit Board) -> R) -> ignorable R {
  (before, outcome) = @saved.change(it => {
    unchanged = copy it
    (unchanged, make_change(edit it))
  })

  if before != @current { @history.record(before) }
  outcome
}

// These two read the board again first, since news of another tab's save may still be on its way.
pub fn undo() {
  @saved.read_again()
  var restored = copy @current
  if @history.undo(edit restored) { @saved.set(restored) }
}

pub fn redo() {
  @saved.read_again()
  var restored = copy @current
  if @history.redo(edit restored) { @saved.set(restored) }
}
