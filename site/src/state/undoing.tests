// Undo and Redo, which must never erase what another tab has saved.
import test_tabs { css, open_tab }
import ../rules/samples { board_of }
import ../visiting { enter, findings, names_in, open_with, save_elsewhere }

with test_tabs

test "a change that changes nothing isn't a step to undo" {
  tab = open_tab("/")
  enter(tab, "Weight limit", " 120.0 ")
  expect tab.count(css(".toast")) == 0
  tab.click("Revise Twin heat pipes")
  tab.click("Save")
  expect tab.is_disabled("Undo") and findings(tab, 3) == ["Dropped for Twin heat pipes."]
}

test "Undo and Redo step through the changes" {
  tab = open_tab("/")
  tab.click("Drop Pin fin array")
  tab.click("Undo")
  expect names_in(tab, "dropped").size == 1 and tab.is_disabled("Undo")
  tab.press("ctrl+shift+z")
  expect names_in(tab, "dropped").size == 2 and tab.is_disabled("Redo")
}

test "Undo can't erase what another tab has done" {
  (first, second) = (open_tab("/"), open_tab("/"))
  first.click("Drop Pin fin array")
  enter(second, "Cost limit", "25")
  expect first.value("Cost limit") == "25" and first.is_disabled("Undo")
  expect names_in(second, "dropped").size == 2
}

test "Undo can't erase a save that this tab hasn't heard of yet" {
  tab = open_tab("/")
  enter(tab, "Cost limit", "25")
  save_elsewhere(tab, board_of(["1 1 1 1"]), is_heard: false)
  tab.click("Undo")
  expect names_in(tab, "sketched") == ["A"]
}

test "no run of changes, Undo and Redo loses what another tab has saved" {
  set_time_limit(120s)
  tab = open_with(board_of([]))
  for limit in ["1", "2"] { enter(tab, "Cost limit", limit) }
  tab.click("Undo")
  save_elsewhere(tab, board_of(["1 1 1 1"]), is_heard: each(false, true))
  for step in 0..3 {
    button = each("Undo", "Redo", "Change")
    if button == "Change" {
      enter(tab, "Noise limit", "{step}")
    } else if tab.is_enabled(button) {
      tab.click(button)
    }

    expect names_in(tab, "sketched") == ["A"]
  }
}

test "Undo and Redo work while the browser's storage is full" {
  tab = open_with(board_of([]))
  tab.set_storage_full(true)
  for limit in ["1", "2"] { enter(tab, "Cost limit", limit) }
  tab.click("Undo")
  expect tab.value("Cost limit") == "1"
  tab.click("Redo")
  expect tab.value("Cost limit") == "2"
}
