import json
import test_tabs { BrowserTab, css, open_tab }
import ../example
import ../rules/figures { Measure }
import ../rules/samples { board_of, four_survivors, old_file, range }
import ../visiting {
  choose_file, choose_from_menu, enter, findings, has_stored, open_shortlist, open_with, ranking,
  rates_shown, send_to_colleague,
}

with test_tabs

test "a downloaded board opens in another browser" {
  tab = open_tab("/")
  tab.click("Drop Pin fin array")
  other = send_to_colleague(tab)
  expect findings(other, 8) == ["Dropped for Twin heat pipes."]
}

test "rates, places and marks outlast a reload, and go with a downloaded board" {
  tab = open_shortlist(four_survivors())
  places = each("1", "3")
  enter(tab, "Places", places)
  before = ranking(tab)
  other = send_to_colleague(tab)
  tab.reload()
  for it in [tab, other] {
    it.click("Shortlist")
    expect rates_shown(it) == ["0.40 to 0.60", "1 to 1", "0.10 to 0.10"]
    expect it.value("Places") == places and ranking(it) == before
  }
}

test "a file from before the shortlist has its verdicts, one place, no rates and no marks" {
  tab = open_tab("/")
  choose_file(tab, old_file.bytes)
  expect tab.texts(css(".concept .badge")) == ["Beaten", "Ready to prototype"]
  tab.click("Shortlist")
  expect rates_shown(tab) == [" to ", " to ", " to "] and tab.value("Places") == "1"
  expect ranking(tab).is_empty()
}

test "a file that isn't a board changes nothing" {
  tab = open_tab("/")
  choose_file(tab, each("", `{}`, "name,cost").bytes)
  expect tab.has_text(css(".toast"), "isn't a valid board") and tab.is_disabled("Undo")
}

test "a file with a blank or a repeated name is refused, and the page says which" {
  (name, complaint) = each(
    (" ", "That file has a concept with no name, so nothing was changed."),
    (
      "twin heat pipes",
      "That file has two concepts named “twin heat pipes”, so nothing was changed.",
    ),
  )
  tab = open_tab("/")
  choose_file(tab, json.encode(example.laptop()).replace("Dual blowers", name).bytes)
  expect tab.has_text(css(".toast"), complaint) and tab.is_disabled("Undo")
}

test "work is only replaced after asking, and Undo brings it back" {
  tab = open_tab("/")
  tab.click("Restore Skived copper block")
  for (answer, left) in [("Cancel", 9), ("Replace", 0)] {
    choose_from_menu(tab, "Start an empty board")
    tab.click(answer)
    expect tab.count(css(".concept")) == left
  }

  tab.click("Undo")
  expect findings(tab, 3) == ["Beaten by Twin heat pipes."]
}

test "a file or the example doesn't replace work without asking either" {
  tab = open_with(board_of(["1 1 1 1"]))
  if each(true, false) {
    choose_file(tab, json.encode(example.laptop()).bytes)
  } else {
    choose_from_menu(tab, "Load the example")
  }

  answer = each("Cancel", "Replace")
  tab.click(answer)
  expect tab.count(css(".concept")) == if answer == "Cancel" { 1 } else { 9 }
}

test "a file can be chosen again, after it's been refused or declined" {
  tab = open_with(board_of(["1 1 1 1"]))
  choose_file(tab, "damaged".bytes)
  for (answer, cards) in [("Cancel", 1), ("Replace", 9)] {
    choose_file(tab, json.encode(example.laptop()).bytes)
    tab.click(answer)
    expect tab.count(css(".concept")) == cards
  }
}

test "a rate or the places alone count as work" {
  var board = board_of([])
  if each(true, false) { board.set_rate(:noise, range("0")) } else { board.set_places(2) }
  tab = open_with(board)
  choose_from_menu(tab, "Load the example")
  expect tab.is_visible("Replace this board?")
}

test "each way of replacing a board asks exactly when something has been entered on it" {
  set_time_limit(120s)
  (has_concept, limited) = (each(false, true), Measure.all.get(each(0..=4)))
  var board = if has_concept { board_of(["1 1 1 1"]) } else { board_of([]) }
  if limited is some(measure) { board.set_limit(measure, 0) }
  tab = open_with(board)
  way = each("Start an empty board", "Load the example", "Open a file")
  if way == "Open a file" {
    choose_file(tab, json.encode(example.laptop()).bytes)
  } else {
    choose_from_menu(tab, way)
  }

  has_work = has_concept or limited is not none
  expect tab.is_visible("Replace this board?") == has_work
  if has_work { expect has_stored(tab, board) }
}
