import test_tabs { BrowserTab, css, open_tab }
import ../rules/samples { board_of, four_survivors, range }
import ../visiting {
  asks_on_reload, enter, enter_rate, has_stored, open_shortlist, ranking, rates_shown,
  save_elsewhere,
}

with test_tabs

const at_first: List<Text> = ["0.40 to 0.60", "1 to 1", "0.10 to 0.10"]

fn reasons(tab: BrowserTab) -> List<Text> { tab.texts(css("#settings [role=alert]")) }

test "rates and places are saved, and each is one step for Undo" {
  tab = open_shortlist(four_survivors())
  enter_rate(tab, "temperature", ".7", " 0.8")
  enter(tab, "Places", "99")
  expect rates_shown(tab)[0] == "0.70 to 0.80" and tab.value("Places") == "99"
  tab.click("Undo")
  expect rates_shown(tab)[0] == "0.70 to 0.80" and tab.value("Places") == "1"
  tab.click("Undo")
  expect rates_shown(tab) == at_first and tab.is_disabled("Undo")
}

test "a rate is saved on leaving both of its fields, and not between them" {
  tab = open_shortlist(four_survivors())
  tab.type("Low temperature rate", "0.50")
  tab.press("tab")
  expect tab.is_focused("High temperature rate") and tab.is_disabled("Undo")
  tab.type("High temperature rate", "0.55")
  tab.click("Board")
  tab.reload()
  tab.click("Shortlist")
  expect rates_shown(tab)[0] == "0.50 to 0.55"
}

test "a bad rate is refused with a reason, and changes nothing" {
  (low, high, reason) = each(
    ("0.60", "0.40", "The low end can't be above the high end."),
    ("0.50", "", "Give a low and a high end, which can be the same, or clear both."),
    ("0.005", "1", "Each must be a number from 0 to 99999 with up to two decimals, such as 12.75."),
  )
  tab = open_shortlist(four_survivors())
  enter_rate(tab, "temperature", low, high)
  expect tab.texts(css("#settings [role=alert]")) == ["Not saved. {reason}"]
  expect has_stored(tab, four_survivors())
  if each(true, false) {
    tab.press("escape")
    expect rates_shown(tab) == at_first
  } else {
    tab.click("Clear rates")
    expect rates_shown(tab)[0] == " to "
  }

  expect tab.count(css("#settings [role=alert]")) == 0
}

test "two refused rates each have their own reason, and are dealt with one at a time" {
  set_time_limit(120s)
  tab = open_tab("/")
  tab.click("Shortlist")
  enter(tab, "Low noise rate", "2")
  enter(tab, "High weight rate", "x")
  not_a_number =
    "Not saved. Each must be a number from 0 to 99999 with up to two decimals, such as 12.75."
  expect reasons(tab) == ["Not saved. The low end can't be above the high end.", not_a_number]
  tab.press_in("Low noise rate", "escape")
  expect rates_shown(tab)[1..] == ["0.80 to 1.20", "0.08 to x"] and reasons(tab) == [not_a_number]
  enter(tab, "High weight rate", ".5")
  expect rates_shown(tab)[2] == "0.08 to 0.50" and reasons(tab).is_empty()
  tab.click("Undo")
  expect rates_shown(tab)[2] == "0.08 to 0.12" and tab.is_disabled("Undo")
}

test "a limit, a rate or the places is shown as it was saved, and only the places can't be emptied" {
  set_time_limit(120s)
  tab = open_tab("/")
  tab.click("Shortlist")
  enter(tab, "Temperature limit", "85.50")
  enter(tab, "Cost limit", "17.5")
  enter_rate(tab, "temperature", "0.5", "2.00")
  enter(tab, "Places", " 02 ")
  expect tab.value("Temperature limit") == "85.5" and tab.value("Cost limit") == "17.50"
  expect rates_shown(tab)[0] == "0.50 to 2" and tab.value("Places") == "2"
  expect reasons(tab).is_empty() and tab.count(css(".toast")) == 0

  enter(tab, "Places", "")
  expect tab.has_text(css(".toast"), "must be a whole number") and tab.value("Places") == "2"
  enter(tab, "Cost limit", "")
  expect tab.value("Cost limit") == "" and tab.count(css(".toast")) == 1
}

test "bad places are refused with a reason, and change nothing" {
  tab = open_shortlist(four_survivors())
  enter(tab, "Places", each("0", "1.5", "100", ""))
  expect tab.has_text(css(".toast"), "must be a whole number from 1 to 99")
  expect tab.value("Places") == "1" and tab.is_disabled("Undo")
}

test "rates can be cleared one at a time, or all in one step" {
  tab = open_shortlist(four_survivors())
  enter_rate(tab, "noise", "", " ")
  expect rates_shown(tab) == ["0.40 to 0.60", " to ", "0.10 to 0.10"]
  tab.click("Clear rates")
  expect rates_shown(tab) == [" to ", " to ", " to "] and tab.is_disabled("Clear rates")
  tab.click("Undo")
  expect rates_shown(tab) == ["0.40 to 0.60", " to ", "0.10 to 0.10"]
}

test "two tabs can change the settings at once" {
  var board = four_survivors()
  tab = open_shortlist(board)
  tab.type("Low temperature rate", "0.45")
  board.set_rate(:temperature, range("0.40-0.90"))
  save_elsewhere(tab, board)
  board.set_rate(:noise, range("2"))
  board.set_places(2)
  save_elsewhere(tab, board, is_heard: each(true, false))
  tab.press("enter")
  expect rates_shown(tab) == ["0.45 to 0.90", "2 to 2", "0.10 to 0.10"]
  expect tab.value("Places") == "2"
}

test "the browser asks before a reload loses a setting that's being typed" {
  tab = open_shortlist(four_survivors())
  tab.type(each("High noise rate", "Places"), "2")
  tab.press("5")
  is_saved = each(false, true)
  if is_saved { tab.press("enter") }
  expect asks_on_reload(tab) == not is_saved
}

test "a refused rate is still there, with its reason, after a look at the board" {
  set_time_limit(120s)
  tab = open_tab("/")
  tab.click("Shortlist")
  marks = ranking(tab)
  tab.type("Low noise rate", "2")
  tab.click("Board")
  tab.click("Shortlist")
  expect rates_shown(tab)[1] == "2 to 1.20" and ranking(tab) == marks
  expect reasons(tab) == ["Not saved. The low end can't be above the high end."]
  is_given_up = each(false, true)
  if is_given_up {
    tab.press_in("Low noise rate", "escape")
    expect rates_shown(tab)[1] == "0.80 to 1.20" and reasons(tab).is_empty()
  }

  tab.click("Board")
  expect asks_on_reload(tab) == not is_given_up
}

test "whatever is typed for a rate is either saved or kept in sight, whichever view comes next" {
  set_time_limit(120s)
  (at, rate) = each((0, "temperature"), (1, "noise"), (2, "weight"))
  (end, text, is_good) = each(("Low", "5", false), ("High", "", false), ("High", "5", true))
  tab = open_shortlist(four_survivors())
  tab.type("{end} {rate} rate", text)
  typed = rates_shown(tab)
  views = ["Board", "Contests", "Map"]
  for title in views {
    tab.click(title)
    tab.click("Shortlist")
    expect rates_shown(tab) == typed and reasons(tab).size == if is_good { 0 } else { 1 }
  }

  tab.click(views[at])
  expect asks_on_reload(tab) == not is_good
  tab.click("Shortlist")
  expect rates_shown(tab) == if is_good { typed } else { at_first }
}

test "a refused rate gives way to a new one from any view, and to no other change" {
  var board = four_survivors()
  tab = open_shortlist(board)
  tab.type("Low noise rate", "2")
  tab.click("Board")
  changed = each(Rate.noise, Rate.weight)
  board.set_rate(changed, range("3-4"))
  save_elsewhere(tab, board)
  tab.click("Shortlist")
  expect rates_shown(tab)[1] == if changed == :noise { "3 to 4" } else { "2 to 1" }
}
