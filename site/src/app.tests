import test_tabs { css, open_tab }
import ./rules/samples { board_of, set_rates }
import ./visiting {
  asks_on_reload, enter, figures_of, findings, names_in, open_with, save_elsewhere,
}

with test_tabs

test "a first visit shows the example, with each card under its stage" {
  tab = open_tab("/")
  expect names_in(tab, "sketched") == ["Louvered fins", "Loop heat pipe", "Piezo jets"]
  expect names_in(tab, "simulated") == ["Vapor chamber", "Graphite sheet"]
  expect names_in(tab, "measured") == ["Twin heat pipes", "Dual blowers", "Pin fin array"]
  expect figures_of(tab, 0) == ["81–82 °C", "38.5–39.5 dBA", "92–94 g", "$9.40–9.80"]
}

test "cards say which concepts are ready, beaten or over a limit" {
  tab = open_tab("/")
  expect tab.texts(css("#measured .verdict"))
    == ["Ready to prototype", "Ready to prototype", "Beaten"]
  expect tab.texts(css("#concept-2 .verdict")) == ["Misses a requirement"]
  expect findings(tab, 2) == ["Over the limit on temperature, even at best."]
  expect tab.texts(css(".figure.danger")) == ["91–96 °C"]
  expect findings(tab, 6) == ["May go over on temperature and cost."]
  expect tab.texts(css("#concept-6 .figure.warning")) == ["83–92 °C", "$15–19"]
  expect findings(tab, 8) == ["Beaten by Twin heat pipes."]
}

test "bars and limits are drawn on one scale" {
  var board = board_of(["10-20 1 1 1", "70-100 1 1 1"])
  board.set_limit(:temperature, 80)
  tab = open_with(board)
  expect tab.attribute(css("#concept-1 dd:nth-child(2) .bar"), "style")
    == "--hue: 7; left: 65%; width: 30%;"
  expect tab.attribute(css("#concept-0 .over-limit"), "style") == "left: 75%;"
}

test "only a beaten concept can be dropped, and it can be restored" {
  tab = open_tab("/")
  expect tab.count(css("button", text: "Drop")) == 1
  tab.click("Drop Pin fin array")
  tab.reload()
  expect names_in(tab, "dropped") == ["Skived copper block", "Pin fin array"]
  expect findings(tab, 8) == ["Dropped for Twin heat pipes."]
  tab.click("Restore Skived copper block")
  expect names_in(tab, "dropped") == ["Pin fin array"]
  expect findings(tab, 3) == ["Beaten by Twin heat pipes."]
}

test "missing a requirement is no ground for a drop, and no bar to one" {
  var board = board_of(["90 30 50 5", "95 31 50 5", "70 40 50 5"])
  board.set_limit(:temperature, 85)
  tab = open_with(board)
  expect findings(tab, 1) == ["Over the limit on temperature, even at best.", "Beaten by A."]
  expect tab.count(css("button", text: "Drop")) == 1
  tab.click("Drop B")
  expect tab.has_text(css(".toast"), "Dropped B. It comes back if A is revised.")
}

test "a concept is dropped for the unbeaten rival, and only that one's revision reopens it" {
  tab = open_with(board_of(["5-6 1 1 1", "3-4 1 1 1", "1-2 1 1 1"]))
  tab.click("Drop A")
  for (revised, finding) in [("B", "Dropped for C."), ("C", "Reopened by a change to C.")] {
    tab.click("Revise {revised}")
    tab.type("Stage", "Simulated")
    tab.click("Save")
    expect findings(tab, 0)[0] == finding
  }
}

test "a change that changes nothing isn't a step to undo" {
  tab = open_tab("/")
  enter(tab, "Weight limit", " 120.0 ")
  expect tab.count(css(".toast")) == 0
  tab.click("Revise Twin heat pipes")
  tab.click("Save")
  expect tab.is_disabled("Undo") and findings(tab, 3) == ["Dropped for Twin heat pipes."]
}

test "a limit can be tightened or cleared, and a mistyped one changes nothing" {
  tab = open_tab("/")
  enter(tab, "Weight limit", "107.5")
  expect findings(tab, 7) == ["Over the limit on weight, even at best."]
  enter(tab, "Weight limit", each("heavy", "-1", "1.234"))
  expect tab.value("Weight limit") == "107.5"
  expect tab.has_text(css(".toast"), "The weight limit must be a number")
  enter(tab, "Weight limit", "")
  expect findings(tab, 7).is_empty()
}

test "a limit is saved on leaving its field, and the field then follows the board" {
  tab = open_tab("/")
  tab.type("Cost limit", "25")
  tab.press("tab")
  tab.focus("Cost limit")
  for key in ["end", "0", "backspace"] { tab.press(key) }
  tab.click("Undo")
  expect tab.value("Cost limit") == "18"
}

test "Undo and Redo step through the changes" {
  tab = open_tab("/")
  tab.click("Drop Pin fin array")
  tab.click("Undo")
  expect names_in(tab, "dropped").size == 1 and tab.is_disabled("Undo")
  tab.press("ctrl+shift+z")
  expect names_in(tab, "dropped").size == 2 and tab.is_disabled("Redo")
}

test "Undo can't erase what another tab has done" {
  (first, second) = (open_tab("/"), open_tab("/"))
  first.click("Drop Pin fin array")
  enter(second, "Cost limit", "25")
  expect first.value("Cost limit") == "25" and first.is_disabled("Undo")
  expect names_in(second, "dropped").size == 2
}

test "Undo can't erase a save that this tab hasn't heard of yet" {
  tab = open_tab("/")
  enter(tab, "Cost limit", "25")
  save_elsewhere(tab, board_of(["1 1 1 1"]), is_heard: false)
  tab.click("Undo")
  expect names_in(tab, "sketched") == ["A"]
}

test "no run of changes, Undo and Redo loses what another tab has saved" {
  set_time_limit(120s)
  tab = open_with(board_of([]))
  for limit in ["1", "2"] { enter(tab, "Cost limit", limit) }
  tab.click("Undo")
  save_elsewhere(tab, board_of(["1 1 1 1"]), is_heard: each(false, true))
  for step in 0..3 {
    button = each("Undo", "Redo", "Change")
    if button == "Change" {
      enter(tab, "Noise limit", "{step}")
    } else if tab.is_enabled(button) {
      tab.click(button)
    }

    expect names_in(tab, "sketched") == ["A"]
  }
}

test "Undo and Redo work while the browser's storage is full" {
  tab = open_with(board_of([]))
  tab.set_storage_full(true)
  for limit in ["1", "2"] { enter(tab, "Cost limit", limit) }
  tab.click("Undo")
  expect tab.value("Cost limit") == "1"
  tab.click("Redo")
  expect tab.value("Cost limit") == "2"
}

test "the browser asks before a reload loses typing, and not once that's saved" {
  set_time_limit(120s)
  tab = open_tab("/")
  field = each("Name", "Note", "Worst cost", "Cost limit")
  if field != "Cost limit" { tab.click("Revise Piezo jets") }
  tab.type(field, "2")
  tab.press("5")
  expect tab.value(field) == "25"
  is_saved = each(false, true)
  if is_saved { tab.press("enter") }
  expect asks_on_reload(tab) == not is_saved
}

test "the browser asks before a reload loses changes that it couldn't store" {
  tab = open_tab("/")
  tab.set_storage_full(true)
  enter(tab, "Cost limit", "25")
  is_still_full = each(true, false)
  tab.set_storage_full(is_still_full)
  enter(tab, "Noise limit", "50")
  expect asks_on_reload(tab) == is_still_full
  expect is_still_full or tab.value("Cost limit") == "25"
}

test "every view fits a phone, even with a very long name" {
  var board = board_of(["70-80 30 50 5", "75-99999 40 60 6", "60 50 50 5"])
  board.describe(0, "Heatsink".repeat(12), "")
  set_rates(edit board, "0-99999", "1", "1")
  tab = open_with(board)
  tab.resize(360, 800)
  for title in ["Board", "Contests", "Map", "Shortlist"] {
    tab.click(title)
    expect not tab.overflows_horizontally(css("html"))
  }
}

test "the page survives being used at random" {
  set_time_limit(120s)
  open_tab("/").run_random_steps(120)
}
