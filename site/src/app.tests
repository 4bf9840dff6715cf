// What holds for the page as a whole.
import test_tabs { css, open_tab }
import ./rules/samples { board_of, set_rates }
import ./visiting { asks_on_reload, open_with }

with test_tabs

test "the browser asks before a reload loses typing, and not once that's saved" {
  set_time_limit(120s)
  tab = open_tab("/")
  field = each("Name", "Note", "Worst cost", "Cost limit")
  if field != "Cost limit" { tab.click("Revise Piezo jets") }
  tab.type(field, "2")
  tab.press("5")
  expect tab.value(field) == "25"
  is_saved = each(false, true)
  if is_saved { tab.press("enter") }
  expect asks_on_reload(tab) == not is_saved
}

test "each view of an empty board says so" {
  tab = open_tab("/")
  tab.click("start your own")
  expect tab.is_visible("Add a concept to sketch a new idea.")
  expect tab.is_visible("Add a few concepts, and the best test to run will show here.")
  tab.click("Contests")
  expect tab.is_visible("There are no open contests here.")
  tab.click("Map")
  expect tab.is_visible("There are no concepts to plot yet.")
}

test "every view fits a phone, even with a very long name" {
  var board = board_of(["70-80 30 50 5", "75-99999 40 60 6", "60 50 50 5"])
  board.describe(0, "Heatsink".repeat(12), "")
  set_rates(edit board, "0-99999", "1", "1")
  tab = open_with(board)
  tab.resize(360, 800)
  for title in ["Board", "Contests", "Map", "Shortlist"] {
    tab.click(title)
    expect not tab.overflows_horizontally(css("html"))
  }
}

test "the page survives being used at random" {
  set_time_limit(120s)
  open_tab("/").run_random_steps(120)
}
