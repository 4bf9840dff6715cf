import test_tabs { BoundingBox, BrowserTab, becomes_true, css, open_tab, role }
import ../rules/concept { Estimate, Stage }
import ../rules/samples { board_of }
import ../visiting {
  asks_on_reload, enter, figures_of, findings, names_in, note_of, open_with, revise_in_two_tabs,
  save_elsewhere, save_range, type_range,
}

with test_tabs

test "a new concept is judged as soon as it's added" {
  tab = open_tab("/")
  tab.press("n")
  tab.type("Name", " Foam ")
  type_range(tab, "temperature", "70", "83")
  type_range(tab, "noise", "25", "30")
  type_range(tab, "weight", "58", "58")
  type_range(tab, "cost", "14.5", "14.99")
  tab.click("Save")
  expect figures_of(tab, 9) == ["70–83 °C", "25–30 dBA", "58 g", "$14.50–14.99"]
  expect findings(tab, 6) == ["Beaten by Foam."]
}

test "revising a rival reopens each rejection, as the editor said it would" {
  tab = open_tab("/")
  tab.click("Drop Pin fin array")
  tab.click("Revise Twin heat pipes")
  type_range(tab, "weight", "92", "105")
  expect tab.texts(css(".effects :is(.name, .badge)")) == [
    "Skived copper block",
    "Reopened",
    "Beaten",
    "Pin fin array",
    "Reopened",
    "Ready to prototype",
    "Pin fin array",
    "In reserve",
  ]
  expect tab.texts(css("#range-weight li"))
    == ["Sketched 80–105 g", "Simulated 88–97 g", "Measured 92–94 g", "New 92–105 g"]
  tab.click("Save")
  expect names_in(tab, "dropped").is_empty()
  expect findings(tab, 8) == ["Reopened by a change to Twin heat pipes."]
  expect findings(tab, 3)
    == ["Reopened by a change to Twin heat pipes.", "Beaten by Twin heat pipes."]
  tab.click("Undo")
  expect names_in(tab, "dropped").size == 2
}

test "renaming a rival reopens nothing, but deleting it does" {
  tab = open_tab("/")
  tab.click("Revise Twin heat pipes")
  tab.type("Name", "Pipes")
  tab.click("Save")
  expect findings(tab, 3) == ["Dropped for Pipes."]
  tab.click("Revise Pipes")
  tab.click("Delete")
  expect findings(tab, 3) == ["Reopened by a change to Pipes.", "May go over on noise and weight."]
}

test "a form with mistakes says what each is, and saves nothing" {
  tab = open_tab("/")
  tab.click("Add concept")
  tab.type("Name", "piezo JETS")
  type_range(tab, "temperature", "90", "80")
  type_range(tab, "noise", "30", "")
  type_range(tab, "weight", "-5", "60")
  type_range(tab, "cost", "5", "6")
  tab.click("Save")
  expect tab.texts(css("form [role=alert]")) == [
    "Another concept has that name.",
    "Lower is better, so the best case can't be above the worst.",
    "Give a best and a worst case. They can be the same.",
    "Each must be a number from 0 to 99999 with up to two decimals, such as 12.75.",
  ]
  tab.type("Name", "Foam")
  tab.click("Save")
  expect tab.is_focused("Best temperature")
  tab.click("Cancel")
  expect tab.is_disabled("Undo")
}

test "good ranges aren't saved without a free name" {
  (name, problem) =
    each((" ", "Give the concept a name."), ("piezo jets ", "Another concept has that name."))
  tab = open_tab("/")
  tab.click(each("Add concept", "Revise Dual blowers"))
  tab.type("Name", name)
  for measure in ["temperature", "noise", "weight", "cost"] { type_range(tab, measure, "1", "2") }
  tab.click("Save")
  expect tab.texts(css("form [role=alert]")) == [problem] and tab.is_focused("Name")
  tab.click("Cancel")
  expect tab.is_disabled("Undo")
}

test "Escape asks before it throws away typing" {
  tab = open_tab("/")
  tab.click("Add concept")
  tab.type("Name", "Foam")
  tab.press("escape")
  tab.click("Keep editing")
  expect tab.value("Name") == "Foam"
  tab.press("escape")
  tab.click("Discard")
  tab.click("Add concept")
  expect tab.value("Name") == ""
  tab.press("escape")
  expect tab.count(role(:dialog)) == 0
}

// Tries Escape, or else a reload, and says whether that brought a question.
fn asks_before_leaving(tab: BrowserTab) -> Bool {
  if each(true, false) {
    tab.press("escape")
    return tab.is_visible("Keep editing")
  }

  asks_on_reload(tab)
}

test "a stage that's been chosen is unsaved work, until the old one is chosen again" {
  set_time_limit(120s)
  tab = open_tab("/")
  tab.click("Revise Vapor chamber")
  tab.type("Stage", "Measured")
  is_put_back = each(false, true)
  if is_put_back { tab.type("Stage", "Simulated") }
  expect asks_before_leaving(tab) == not is_put_back
}

test "a stage that's been dragged to is unsaved work, which Cancel discards at once" {
  set_time_limit(120s)
  tab = open_tab("/")
  tab.resize(1400, 1400)
  tab.drag(css("#concept-5 h3"), css("#concept-1 h3"))
  expect tab.value("Name") == "Loop heat pipe" and tab.value("Stage") == "simulated"
  if each(true, false) {
    expect asks_before_leaving(tab)
  } else {
    tab.click("Cancel")
    expect tab.count(role(:dialog)) == 0 and names_in(tab, "sketched").has("Loop heat pipe")
  }
}

test "saving a note doesn't undo another tab's revision" {
  (first, second) = (open_tab("/"), open_tab("/"))
  first.click("Revise Piezo jets")
  first.type("Note", "Ask the supplier.")
  save_range(second, "Piezo jets", "cost", "15", "16")
  first.click("Save")
  expect findings(second, 6) == ["May go over on temperature."]
  expect second.is_visible("Ask the supplier.")
}

test "saving a concept that another tab has deleted adds it again" {
  (first, second) = revise_in_two_tabs("Louvered fins")
  second.click("Delete")
  first.click("Save")
  expect names_in(second, "sketched") == ["Loop heat pipe", "Piezo jets", "Louvered fins"]
}

test "two tabs can revise different figures of one concept at once" {
  (first, second) = revise_in_two_tabs("Piezo jets")
  type_range(first, "noise", "31", "32")
  type_range(second, "cost", "15", "16")
  second.click("Save")
  first.click("Save")
  expect figures_of(second, 6) == ["83–92 °C", "31–32 dBA", "58–78 g", "$15–16"]
}

test "a concept that another tab has both renamed and revised is still the one that's saved" {
  (first, second) = revise_in_two_tabs("Piezo jets")
  second.type("Name", "Jets")
  type_range(second, "cost", "15", "16")
  second.click("Save")
  type_range(first, "noise", "31", "32")
  first.click("Save")
  expect names_in(first, "sketched") == ["Louvered fins", "Loop heat pipe", "Jets"]
  expect figures_of(first, 6) == ["83–92 °C", "31–32 dBA", "58–78 g", "$15–16"]
}

test "once the board has been replaced, Delete spares the concept that has taken the id" {
  tab = open_tab("/")
  tab.click("Revise Twin heat pipes")
  save_elsewhere(tab, board_of(["1 1 1 1"]))
  tab.click("Delete")
  expect names_in(tab, "sketched") == ["A"]
}

test "once the board has been replaced, the name of the concept that has the id is taken too" {
  tab = open_tab("/")
  tab.click("Revise Twin heat pipes")
  save_elsewhere(tab, board_of(["1 1 1 1"]))
  tab.type("Name", "A")
  tab.click("Save")
  expect tab.texts(css("form [role=alert]")) == ["Another concept has that name."]
}

// Both tabs edit the note and the temperature of Twin heat pipes, and the second saves first.
fn edit_in_both(first: BrowserTab, second: BrowserTab) {
  first.click("Revise Twin heat pipes")
  first.type("Note", "Ask the supplier.")
  first.type("Best temperature", "80")
  second.click("Revise Twin heat pipes")
  second.type("Note", "Dries out when tilted.")
  second.type("Worst temperature", "87")
  second.click("Save")
}

test "Save alone doesn't replace a note or a range that another tab has saved" {
  (first, second) = (open_tab("/"), open_tab("/"))
  edit_in_both(first, second)
  first.click("Save")
  expect note_of(second, 0) == "Dries out when tilted." and figures_of(second, 0)[0] == "81–87 °C"
  expect findings(second, 8).is_empty() and first.value("Note") == "Ask the supplier."
}

test "the editor shows what another tab saved, and replaces it once that's agreed" {
  (first, second) = (open_tab("/"), open_tab("/"))
  edit_in_both(first, second)
  expect first.texts(css(".clashes li"))
    == ["Note: Dries out when tilted.", "Temperature: 81–87 °C"]
  expect first.texts(css(".effects p:not(.new-mark) .name"))
    == ["Skived copper block", "Pin fin array"]
  expect first.texts(css(".new-mark .name"))
    == ["Skived copper block", "Loop heat pipe", "Pin fin array"]
  first.click("Replace that with mine")
  first.click("Save")
  expect note_of(second, 0) == "Ask the supplier." and figures_of(second, 0)[0] == "80–82 °C"
}

test "agreeing to replace one change doesn't cover the next, even if that hasn't been heard of" {
  var board = board_of(["1 1 1 1"])
  tab = open_with(board)
  tab.click("Revise A")
  tab.type("Name", "Foam")
  tab.type("Stage", "Simulated")
  board.describe(0, "Fins", "")
  save_elsewhere(tab, board)
  tab.click("Replace that with mine")
  board.revise(0, Estimate { ..board.concepts[0].estimate, stage: :measured })
  save_elsewhere(tab, board, is_heard: each(true, false))
  tab.click("Save")
  expect tab.texts(css(".clashes li")) == ["Name: Fins", "Stage: Measured"]
  expect tab.is_focused("Replace that with mine") and not tab.is_checked("Replace that with mine")
}

fn save_as_measured(tab: BrowserTab) {
  tab.type("Stage", "Measured")
  type_range(tab, "noise", "37", "37")
  tab.click("Save")
}

test "a simulated range isn't saved as measured, when another tab has moved the card on" {
  set_time_limit(120s)
  (first, second) = revise_in_two_tabs("Vapor chamber")
  save_as_measured(second)
  type_range(first, "temperature", "75", "76")
  first.click("Save")
  expect names_in(second, "measured").has("Vapor chamber")
  expect figures_of(second, 1)[..2] == ["74–79 °C", "37 dBA"]
  expect first.texts(css(".clashes li")) == ["Stage: Measured", "Noise: 37 dBA"]
  first.click("Replace that with mine")
  first.click("Save")
  expect names_in(second, "simulated").has("Vapor chamber")
  expect figures_of(second, 1)[..2] == ["75–76 °C", "37 dBA"]
  expect not second.has_text(css("#concept-1"), "Ready to prototype")
  first.click("Revise Vapor chamber")
  expect first.texts(css("#range-noise li"))
    == ["Sketched 34–40 dBA", "Simulated 36–38 dBA", "Measured 37 dBA", "Simulated 37 dBA"]
}

test "Save doesn't ask if both tabs chose the stage, or this one only changed the note" {
  set_time_limit(120s)
  (first, second) = revise_in_two_tabs("Vapor chamber")
  save_as_measured(second)
  has_result = each(true, false)
  if has_result {
    first.type("Stage", "Measured")
    type_range(first, "temperature", "75", "76")
  } else {
    first.type("Note", "Ask the supplier.")
  }

  first.click("Save")
  expect first.count(role(:dialog)) == 0
  expect names_in(second, "measured").has("Vapor chamber")
  expect figures_of(second, 1)[..2] == [if has_result { "75–76 °C" } else { "74–79 °C" }, "37 dBA"]
}

test "another tab's simulated range is only made measured once that's agreed" {
  set_time_limit(120s)
  (first, second) = revise_in_two_tabs("Vapor chamber")
  type_range(second, "temperature", "75", "76")
  second.click("Save")
  if each(true, false) {
    first.type("Stage", "Measured")
    first.click("Save")
    expect names_in(second, "simulated").has("Vapor chamber")
    expect figures_of(second, 1)[..2] == ["75–76 °C", "36–38 dBA"]
    expect first.texts(css(".clashes li")) == ["Stage: Simulated", "Temperature: 75–76 °C"]
    expect first.has_text(css(".clashes"), "Saving makes it Measured.")
    first.click("Replace that with mine")
    first.click("Save")
    expect names_in(second, "measured").has("Vapor chamber")
    expect figures_of(second, 1)[..2] == ["75–76 °C", "36–38 dBA"]
  } else {
    type_range(first, "noise", "37", "37")
    first.click("Save")
    expect names_in(second, "simulated").has("Vapor chamber")
    expect figures_of(second, 1)[..2] == ["75–76 °C", "37 dBA"]
  }
}

test "agreeing to replace a note doesn't cover a stage that's chosen afterwards" {
  set_time_limit(120s)
  (first, second) = revise_in_two_tabs("Vapor chamber")
  second.type("Note", "Dries out when tilted.")
  type_range(second, "temperature", "75", "76")
  second.click("Save")
  first.type("Note", "Ask the supplier.")
  first.click("Replace that with mine")
  first.type("Stage", "Measured")
  first.click("Save")
  expect names_in(second, "simulated").has("Vapor chamber")
  expect figures_of(second, 1)[..2] == ["75–76 °C", "36–38 dBA"]
  expect not first.is_checked("Replace that with mine")
}

test "Save and Delete spare another board's concept that has the same id and name" {
  tab = open_with(board_of(["70-80 30 50 5"]))
  tab.click("Revise A")
  tab.type("Best temperature", "75")
  save_elsewhere(tab, board_of(["10 10 10 10"]))
  tab.click(each("Delete", "Save"))
  expect tab.texts(css(".concept .figure")) == ["10 °C", "10 dBA", "10 g", "$10"]
}

test "Save and Delete still find a concept after another tab's Undo" {
  (first, second) = (open_tab("/"), open_tab("/"))
  second.click("Revise Piezo jets")
  second.type("Name", "Jets")
  type_range(second, "cost", "15", "16")
  second.click("Save")
  first.click("Revise Jets")
  second.click("Undo")
  (button, left) = each(("Save", 3), ("Delete", 2))
  first.click(button)
  expect names_in(first, "sketched").size == left
}

test "notices don't cover the editor's buttons, however many there are" {
  set_time_limit(120s)
  (width, height) = each((1280, 720), (1024, 600), (360, 640))
  tab = open_tab("/")
  tab.resize(width, height)
  tab.set_storage_full(true)
  tab.click("Drop Pin fin array")
  for length in 1..=each(0, 6) { enter(tab, "Cost limit", "x".repeat(length)) }
  tab.press_in("Revise Twin heat pipes", "enter")
  for button in ["Delete", "Take back last revision", "Cancel", "Save"] {
    tab.focus(button)
    expect tab.has_text(css(".toasts"), "Dropped Pin fin array.")
    for notices in [css(".toasts"), css("#notices")] {
      expect not tab.bounding_box(notices).overlaps(tab.bounding_box(button))
    }
  }
}

fn is_inside(inner: BoundingBox, outer: BoundingBox) -> Bool {
  inner.x >= outer.x
    and inner.y >= outer.y
    and inner.x + inner.width <= outer.x + outer.width
    and inner.y + inner.height <= outer.y + outer.height
}

fn is_scrolled_into_view(tab: BrowserTab, target: Str) -> Bool {
  is_inside(tab.bounding_box(target), tab.bounding_box(css(".contents")))
}

test "the editor's buttons stay in view, while a long preview scrolls clear of them" {
  set_time_limit(120s)
  (width, height) = each((1280, 720), (360, 640), (640, 360))
  tab = open_tab("/")
  tab.resize(width, height)
  tab.click("Revise Twin heat pipes")
  expect tab.is_focused("Name")
  type_range(tab, "temperature", "74", "75")
  (frame, contents) = (tab.bounding_box(role(:dialog)), tab.bounding_box(css(".contents")))
  expect is_inside(frame, BoundingBox { x: 0.0, y: 0.0, width: F64(width), height: F64(height) })
  expect is_inside(contents, frame) and not tab.overflows_horizontally(css(".contents"))

  buttons = tab.bounding_boxes(css(".editor footer button"))
  expect buttons.size == 4
  expect buttons.all(it => is_inside(it, frame) and not it.overlaps(contents))
  expect is_inside(tab.bounding_box(css("#obstacle")), frame)

  expect not is_scrolled_into_view(tab, css(".effects"))
  tab.scroll_by(css(".contents"), 0.0, 2000.0)
  expect becomes_true(5s, () => is_scrolled_into_view(tab, css(".effects")))
  expect tab.bounding_boxes(css(".editor footer button")) == buttons
}

test "on a phone, a refused Save shows its reason, wherever the editor was scrolled to" {
  set_time_limit(120s)
  tab = open_tab("/")
  tab.resize(360, 640)
  tab.click("Revise Twin heat pipes")
  tab.type("Worst {each("temperature", "weight", "cost")}", "x")
  tab.scroll_by(css(".contents"), 0.0, each(-2000.0, 2000.0))
  tab.click("Save")
  expect is_scrolled_into_view(tab, css("form [role=alert]"))
}
