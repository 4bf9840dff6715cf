// Which tab is showing, and which concept the contests are narrowed to.
import ../state

pub table Tab | label: Str {
  board       | "Board"
  contests    | "Contests"
  map         | "Map"
  shortlist   | "Shortlist"
}

pub var tab = Tab.board
var chosen_id: Int? = none

// The choice lapses while that concept is out of the running.
pub live chosen = state.running.first_where(concept => concept.id == @chosen_id)?.id

pub fn show(next: Tab) { @tab = next }

pub fn show_contests(id: Int?) {
  @tab = :contests
  @chosen_id = id
  Window.focus("contests-of")
}
