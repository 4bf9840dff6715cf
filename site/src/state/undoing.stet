// Changing the board, a step at a time, and going back and forth through those steps.
part of state

pub var history = versions.History<Board>.new(max_steps: 200)

// Saves a change to the board, as one step for Undo.
pub fn change<R: Owned>(make_change: pure fn(edit Board) -> R) -> ignorable R {
  (before, outcome) = save(it => {
    unchanged = copy it
    (unchanged, make_change(edit it))
  })

  if before != @current { @history.record(before) }
  outcome
}

pub fn undo() {
  catch_up()
  var restored = copy @current
  if @history.undo(edit restored) { put_back(restored) }
}

pub fn redo() {
  catch_up()
  var restored = copy @current
  if @history.redo(edit restored) { put_back(restored) }
}

// Another tab may save even after `catch_up`, and `it` is then that tab's board. Putting a whole
// board back would erase its work, so only the board that this tab shows is ever replaced.
fn put_back(restored: Board) {
  shown = copy @current
  save(it => if it == shown { it = copy restored })
}
