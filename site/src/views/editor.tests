// The editor's form, in one tab.
import test_tabs { BrowserTab, css, open_tab, role }
import ../visiting { asks_on_reload, figures_of, findings, names_in, type_range }

with test_tabs

test "a new concept is judged as soon as it's added" {
  tab = open_tab("/")
  tab.press("n")
  tab.type("Name", " Foam ")
  type_range(tab, "temperature", "70", "83")
  type_range(tab, "noise", "25", "30")
  type_range(tab, "weight", "58", "58")
  type_range(tab, "cost", "14.5", "14.99")
  tab.click("Save")
  expect figures_of(tab, 9) == ["70–83 °C", "25–30 dBA", "58 g", "$14.50–14.99"]
  expect findings(tab, 6) == ["Beaten by Foam."]
}

test "revising a rival reopens each rejection, as the editor said it would" {
  tab = open_tab("/")
  tab.click("Drop Pin fin array")
  tab.click("Revise Twin heat pipes")
  type_range(tab, "weight", "92", "105")
  expect tab.texts(css(".effects :is(.name, .badge)")) == [
    "Skived copper block",
    "Reopened",
    "Beaten",
    "Pin fin array",
    "Reopened",
    "Ready to prototype",
    "Pin fin array",
    "In reserve",
  ]
  expect tab.texts(css("#range-weight li"))
    == ["Sketched 80–105 g", "Simulated 88–97 g", "Measured 92–94 g", "New 92–105 g"]
  tab.click("Save")
  expect names_in(tab, "dropped").is_empty()
  expect findings(tab, 8) == ["Reopened by a change to Twin heat pipes."]
  expect findings(tab, 3)
    == ["Reopened by a change to Twin heat pipes.", "Beaten by Twin heat pipes."]
  tab.click("Undo")
  expect names_in(tab, "dropped").size == 2
}

test "renaming a rival reopens nothing, but deleting it does" {
  tab = open_tab("/")
  tab.click("Revise Twin heat pipes")
  tab.type("Name", "Pipes")
  tab.click("Save")
  expect findings(tab, 3) == ["Dropped for Pipes."]
  tab.click("Revise Pipes")
  tab.click("Delete")
  expect findings(tab, 3) == ["Reopened by a change to Pipes.", "May go over on noise and weight."]
}

test "a form with mistakes says what each is, and saves nothing" {
  tab = open_tab("/")
  tab.click("Add concept")
  tab.type("Name", "piezo JETS")
  type_range(tab, "temperature", "90", "80")
  type_range(tab, "noise", "30", "")
  type_range(tab, "weight", "-5", "60")
  type_range(tab, "cost", "5", "6")
  tab.click("Save")
  expect tab.texts(css("form [role=alert]")) == [
    "Another concept has that name.",
    "Lower is better, so the best case can't be above the worst.",
    "Give a best and a worst case. They can be the same.",
    "Each must be a number from 0 to 99999 with up to two decimals, such as 12.75.",
  ]
  tab.type("Name", "Foam")
  tab.click("Save")
  expect tab.is_focused("Best temperature")
  tab.click("Cancel")
  expect tab.is_disabled("Undo")
}

test "good ranges aren't saved without a free name" {
  (name, problem) =
    each((" ", "Give the concept a name."), ("piezo jets ", "Another concept has that name."))
  tab = open_tab("/")
  tab.click(each("Add concept", "Revise Dual blowers"))
  tab.type("Name", name)
  for measure in ["temperature", "noise", "weight", "cost"] { type_range(tab, measure, "1", "2") }
  tab.click("Save")
  expect tab.texts(css("form [role=alert]")) == [problem] and tab.is_focused("Name")
  tab.click("Cancel")
  expect tab.is_disabled("Undo")
}

test "Escape asks before it throws away typing" {
  tab = open_tab("/")
  tab.click("Add concept")
  tab.type("Name", "Foam")
  tab.press("escape")
  tab.click("Keep editing")
  expect tab.value("Name") == "Foam"
  tab.press("escape")
  tab.click("Discard")
  tab.click("Add concept")
  expect tab.value("Name") == ""
  tab.press("escape")
  expect tab.count(role(:dialog)) == 0
}

// Tries Escape, or else a reload, and says whether that brought a question.
fn asks_before_leaving(tab: BrowserTab) -> Bool {
  if each(true, false) {
    tab.press("escape")
    return tab.is_visible("Keep editing")
  }

  asks_on_reload(tab)
}

test "a stage that's been chosen is unsaved work, until the old one is chosen again" {
  set_time_limit(120s)
  tab = open_tab("/")
  tab.click("Revise Vapor chamber")
  tab.type("Stage", "Measured")
  is_put_back = each(false, true)
  if is_put_back { tab.type("Stage", "Simulated") }
  expect asks_before_leaving(tab) == not is_put_back
}

test "a stage that's been dragged to is unsaved work, which Cancel discards at once" {
  set_time_limit(120s)
  tab = open_tab("/")
  tab.resize(1400, 1400)
  tab.drag(css("#concept-5 h3"), css("#concept-1 h3"))
  expect tab.value("Name") == "Loop heat pipe" and tab.value("Stage") == "simulated"
  if each(true, false) {
    expect asks_before_leaving(tab)
  } else {
    tab.click("Cancel")
    expect tab.count(role(:dialog)) == 0 and names_in(tab, "sketched").has("Loop heat pipe")
  }
}
