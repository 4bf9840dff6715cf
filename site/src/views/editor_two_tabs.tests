// An editor that's open while another tab changes the board.
import test_tabs { BrowserTab, css, open_tab, role }
import ../rules/concept { Estimate }
import ../rules/samples { board_of }
import ../visiting {
  figures_of, findings, names_in, note_of, open_with, revise_in_two_tabs, save_elsewhere,
  save_range, type_range,
}

with test_tabs

test "saving a note doesn't undo another tab's revision" {
  (first, second) = (open_tab("/"), open_tab("/"))
  first.click("Revise Piezo jets")
  first.type("Note", "Ask the supplier.")
  save_range(second, "Piezo jets", "cost", "15", "16")
  first.click("Save")
  expect findings(second, 6) == ["May go over on temperature."]
  expect second.is_visible("Ask the supplier.")
}

test "saving a concept that another tab has deleted adds it again" {
  (first, second) = revise_in_two_tabs("Louvered fins")
  second.click("Delete")
  first.click("Save")
  expect names_in(second, "sketched") == ["Loop heat pipe", "Piezo jets", "Louvered fins"]
}

test "two tabs can revise different figures of one concept at once" {
  (first, second) = revise_in_two_tabs("Piezo jets")
  type_range(first, "noise", "31", "32")
  type_range(second, "cost", "15", "16")
  second.click("Save")
  first.click("Save")
  expect figures_of(second, 6) == ["83–92 °C", "31–32 dBA", "58–78 g", "$15–16"]
}

test "a concept that another tab has both renamed and revised is still the one that's saved" {
  (first, second) = revise_in_two_tabs("Piezo jets")
  second.type("Name", "Jets")
  type_range(second, "cost", "15", "16")
  second.click("Save")
  type_range(first, "noise", "31", "32")
  first.click("Save")
  expect names_in(first, "sketched") == ["Louvered fins", "Loop heat pipe", "Jets"]
  expect figures_of(first, 6) == ["83–92 °C", "31–32 dBA", "58–78 g", "$15–16"]
}

test "once the board has been replaced, Delete spares the concept that has taken the id" {
  tab = open_tab("/")
  tab.click("Revise Twin heat pipes")
  save_elsewhere(tab, board_of(["1 1 1 1"]))
  tab.click("Delete")
  expect names_in(tab, "sketched") == ["A"]
}

test "once the board has been replaced, the name of the concept that has the id is taken too" {
  tab = open_tab("/")
  tab.click("Revise Twin heat pipes")
  save_elsewhere(tab, board_of(["1 1 1 1"]))
  tab.type("Name", "A")
  tab.click("Save")
  expect tab.texts(css("form [role=alert]")) == ["Another concept has that name."]
}

// Both tabs edit the note and the temperature of Twin heat pipes, and the second saves first.
fn edit_in_both(first: BrowserTab, second: BrowserTab) {
  first.click("Revise Twin heat pipes")
  first.type("Note", "Ask the supplier.")
  first.type("Best temperature", "80")
  second.click("Revise Twin heat pipes")
  second.type("Note", "Dries out when tilted.")
  second.type("Worst temperature", "87")
  second.click("Save")
}

test "Save alone doesn't replace a note or a range that another tab has saved" {
  (first, second) = (open_tab("/"), open_tab("/"))
  edit_in_both(first, second)
  first.click("Save")
  expect note_of(second, 0) == "Dries out when tilted." and figures_of(second, 0)[0] == "81–87 °C"
  expect findings(second, 8).is_empty() and first.value("Note") == "Ask the supplier."
}

test "the editor shows what another tab saved, and replaces it once that's agreed" {
  (first, second) = (open_tab("/"), open_tab("/"))
  edit_in_both(first, second)
  expect first.texts(css(".clashes li"))
    == ["Note: Dries out when tilted.", "Temperature: 81–87 °C"]
  expect first.texts(css(".effects p:not(.new-mark) .name"))
    == ["Skived copper block", "Pin fin array"]
  expect first.texts(css(".new-mark .name"))
    == ["Skived copper block", "Loop heat pipe", "Pin fin array"]
  first.click("Replace that with mine")
  first.click("Save")
  expect note_of(second, 0) == "Ask the supplier." and figures_of(second, 0)[0] == "80–82 °C"
}

test "agreeing to replace one change doesn't cover the next, even if that hasn't been heard of" {
  var board = board_of(["1 1 1 1"])
  tab = open_with(board)
  tab.click("Revise A")
  tab.type("Name", "Foam")
  tab.type("Stage", "Simulated")
  board.describe(0, "Fins", "")
  save_elsewhere(tab, board)
  tab.click("Replace that with mine")
  board.revise(0, Estimate { ..board.concepts[0].estimate, stage: :measured })
  save_elsewhere(tab, board, is_heard: each(true, false))
  tab.click("Save")
  expect tab.texts(css(".clashes li")) == ["Name: Fins", "Stage: Measured"]
  expect tab.is_focused("Replace that with mine") and not tab.is_checked("Replace that with mine")
}

test "unticking the box withdraws an agreement" {
  set_time_limit(120s)
  (first, second) = revise_in_two_tabs("Vapor chamber")
  second.type("Note", "")
  second.click("Save")
  first.type("Note", "Ask the supplier.")
  expect first.texts(css(".clashes li")) == ["No note"]
  for _ in 0..2 { first.click("Replace that with mine") }
  first.click("Save")
  expect note_of(second, 1) == "" and first.is_focused("Replace that with mine")
  first.click("Replace that with mine")
  first.click("Save")
  for tab in [first, second] { expect note_of(tab, 1) == "Ask the supplier." }
}

fn save_as_measured(tab: BrowserTab) {
  tab.type("Stage", "Measured")
  type_range(tab, "noise", "37", "37")
  tab.click("Save")
}

test "a simulated range isn't saved as measured, when another tab has moved the card on" {
  set_time_limit(120s)
  (first, second) = revise_in_two_tabs("Vapor chamber")
  save_as_measured(second)
  type_range(first, "temperature", "75", "76")
  first.click("Save")
  expect names_in(second, "measured").has("Vapor chamber")
  expect figures_of(second, 1)[..2] == ["74–79 °C", "37 dBA"]
  expect first.texts(css(".clashes li")) == ["Stage: Measured", "Noise: 37 dBA"]
  first.click("Replace that with mine")
  first.click("Save")
  expect names_in(second, "simulated").has("Vapor chamber")
  expect figures_of(second, 1)[..2] == ["75–76 °C", "37 dBA"]
  expect not second.has_text(css("#concept-1"), "Ready to prototype")
  first.click("Revise Vapor chamber")
  expect first.texts(css("#range-noise li"))
    == ["Sketched 34–40 dBA", "Simulated 36–38 dBA", "Measured 37 dBA", "Simulated 37 dBA"]
}

test "Save doesn't ask if both tabs chose the stage, or this one only changed the note" {
  set_time_limit(120s)
  (first, second) = revise_in_two_tabs("Vapor chamber")
  save_as_measured(second)
  has_result = each(true, false)
  if has_result {
    first.type("Stage", "Measured")
    type_range(first, "temperature", "75", "76")
  } else {
    first.type("Note", "Ask the supplier.")
  }

  first.click("Save")
  expect first.count(role(:dialog)) == 0
  expect names_in(second, "measured").has("Vapor chamber")
  expect figures_of(second, 1)[..2] == [if has_result { "75–76 °C" } else { "74–79 °C" }, "37 dBA"]
}

test "another tab's simulated range is only made measured once that's agreed" {
  set_time_limit(120s)
  (first, second) = revise_in_two_tabs("Vapor chamber")
  type_range(second, "temperature", "75", "76")
  second.click("Save")
  if each(true, false) {
    first.type("Stage", "Measured")
    first.click("Save")
    expect names_in(second, "simulated").has("Vapor chamber")
    expect figures_of(second, 1)[..2] == ["75–76 °C", "36–38 dBA"]
    expect first.texts(css(".clashes li")) == ["Stage: Simulated", "Temperature: 75–76 °C"]
    expect first.has_text(css(".clashes"), "Saving makes it Measured.")
    first.click("Replace that with mine")
    first.click("Save")
    expect names_in(second, "measured").has("Vapor chamber")
    expect figures_of(second, 1)[..2] == ["75–76 °C", "36–38 dBA"]
  } else {
    type_range(first, "noise", "37", "37")
    first.click("Save")
    expect names_in(second, "simulated").has("Vapor chamber")
    expect figures_of(second, 1)[..2] == ["75–76 °C", "37 dBA"]
  }
}

test "agreeing to replace a note doesn't cover a stage that's chosen afterwards" {
  set_time_limit(120s)
  (first, second) = revise_in_two_tabs("Vapor chamber")
  second.type("Note", "Dries out when tilted.")
  type_range(second, "temperature", "75", "76")
  second.click("Save")
  first.type("Note", "Ask the supplier.")
  first.click("Replace that with mine")
  first.type("Stage", "Measured")
  first.click("Save")
  expect names_in(second, "simulated").has("Vapor chamber")
  expect figures_of(second, 1)[..2] == ["75–76 °C", "36–38 dBA"]
  expect not first.is_checked("Replace that with mine")
}

test "an agreement is for one stage, and holds again when that stage is chosen again" {
  set_time_limit(120s)
  (first, second) = revise_in_two_tabs("Vapor chamber")
  save_as_measured(second)
  type_range(first, "temperature", "75", "76")
  first.click("Replace that with mine")
  first.type("Stage", "Sketched")
  expect not first.is_checked("Replace that with mine")
  expect first.has_text(css(".clashes"), "Saving makes it Sketched.")
  first.click("Save")
  expect names_in(second, "measured").has("Vapor chamber")
  expect figures_of(second, 1)[..2] == ["74–79 °C", "37 dBA"]
  first.type("Stage", "Simulated")
  expect first.is_checked("Replace that with mine")
  first.click("Save")
  expect names_in(second, "simulated").has("Vapor chamber")
  expect figures_of(second, 1)[..2] == ["75–76 °C", "37 dBA"]
}

test "Save and Delete spare another board's concept that has the same id and name" {
  tab = open_with(board_of(["70-80 30 50 5"]))
  tab.click("Revise A")
  tab.type("Best temperature", "75")
  save_elsewhere(tab, board_of(["10 10 10 10"]))
  tab.click(each("Delete", "Save"))
  expect tab.texts(css(".concept .figure")) == ["10 °C", "10 dBA", "10 g", "$10"]
}

test "Save and Delete still find a concept after another tab's Undo" {
  (first, second) = (open_tab("/"), open_tab("/"))
  second.click("Revise Piezo jets")
  second.type("Name", "Jets")
  type_range(second, "cost", "15", "16")
  second.click("Save")
  first.click("Revise Jets")
  second.click("Undo")
  (button, left) = each(("Save", 3), ("Delete", 2))
  first.click(button)
  expect names_in(first, "sketched").size == left
}
