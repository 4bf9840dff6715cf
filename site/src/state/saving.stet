// When this tab may write the board to the browser's storage, which other tabs share.
part of state

const board_key = "cooling-funnel"

// Another tab's change clears the history, or Undo would erase that tab's work.
live saved = storage.slot(
  board_key,
  example.laptop(),
  from_text: reading.read_saved,
  area: :unsent,
  on.outside_change: @history.clear(),
)

// `text_at_failure` is what was stored when saves began to fail.
type TabState =
  // The latest save worked. The slot follows other tabs, and makes each change to the newest board.
  | in_step
  // A save has failed, as when storage is full. The slot keeps this tab's board and takes no other
  // tab's. Each change tries to save it again.
  | unsaved(text_at_failure: Text?)
  // Another tab has saved since then. The slot writes nothing while that tab's text is there.
  | overtaken(text_at_failure: Text?)

var tab_state = TabState.in_step

tested claim (@tab_state != :in_step) == @saved.has_failed

pub live has_failed_to_save = @saved.has_failed
pub live is_overtaken = @tab_state is :overtaken(_)

// Every write of the board is made here, and a claim in app.stet has the compiler check that.
fn save<R: Owned>(make_change: pure fn(edit Board) -> R) -> R {
  had_failed = @saved.has_failed
  outcome = @saved.change(make_change)

  // A slot's `change` never writes over a board that the slot hasn't read. Its `set` does, so it's
  // only for when nothing is stored, as after an unreadable board has been discarded.
  if had_failed and @saved.has_failed and stored_text() is none {
    @tab_state = :unsaved(none)
    @saved.set(copy @current)
  }

  update_tab_state()
  outcome
}

fn update_tab_state() {
  was_overtaken = @is_overtaken
  @tab_state = if @saved.has_failed { @tab_state.while_failing(stored_text()) } else { :in_step }

  // The slot won't report the other tab's change, so the history has to be cleared here.
  if @is_overtaken and not was_overtaken { @history.clear() }
}

fn TabState.while_failing(self, stored: Text?) -> TabState {
  match self {
    :in_step => :unsaved(stored)
    :unsaved(at_failure) | :overtaken(at_failure) => if stored is none or stored == at_failure {
      :unsaved(at_failure)
    } else {
      :overtaken(at_failure)
    }
  }
}

// Nothing reads this. It's here for its handler, which is how a tab that isn't in step hears that
// another has saved.
live other_tabs = storage.watch(board_key, on.outside_change: update_tab_state())

// News of another tab's save may still be on its way, so this looks for itself.
fn catch_up() {
  @saved.read_again()
  update_tab_state()
}

fn stored_text() -> Text? { Storage.get(:unsent, board_key) }
