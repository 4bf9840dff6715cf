// The editor's "Take back last revision", starting from the example board.
import json
import test_tabs { BrowserTab, css, open_tab, role }
import ../example
import ../rules/concept { Estimate, Stage }
import ../rules/samples { board_of }
import ../visiting {
  badges_of, figures_of, findings, has_stored, names_in, note_of, ranking, revise_in_two_tabs,
  save_elsewhere, save_range, send_to_colleague, type_range,
}

with test_tabs

const button = "Take back last revision"
const unsaved = "A revision can't be taken back while you have unsaved changes."
const revised = "Another tab has changed these estimates, so nothing can be taken back."
const removed = "Another tab has removed this concept, so nothing can be taken back."

fn take_back(tab: BrowserTab, name: Str) {
  tab.click("Revise {name}")
  tab.click(button)
  expect tab.count(role(:dialog)) == 0
}

fn temperature_trail(tab: BrowserTab, name: Str) -> List<Text> {
  tab.click("Revise {name}")
  rows = tab.texts(css("#range-temperature li"))
  tab.click("Cancel")
  rows
}

fn reason(tab: BrowserTab) -> Text { tab.texts(css("#obstacle")).join("") }

test "Graphite sheet goes back to its sketch, and into the running" {
  tab = open_tab("/")
  expect badges_of(tab, 2) == ["Misses a requirement"]
  take_back(tab, "Graphite sheet")
  expect tab.is_visible(
    "Took back the last revision of Graphite sheet. Undo brings the revision back."
  )
  expect figures_of(tab, 2) == ["85–98 °C", "29–34 dBA", "50–70 g", "$5–9"]
  expect badges_of(tab, 2) == ["Undecided"] and tab.is_visible("7 of 9 still in the running")
  expect names_in(tab, "sketched")
    == ["Graphite sheet", "Louvered fins", "Loop heat pipe", "Piezo jets"]
  expect names_in(tab, "simulated") == ["Vapor chamber"]
  expect names_in(tab, "measured") == ["Twin heat pipes", "Dual blowers", "Pin fin array"]
  expect names_in(tab, "dropped") == ["Skived copper block"]
  tab.click("Revise Graphite sheet")
  expect tab.texts(css(".trail li"))
    == ["Sketched 85–98 °C", "Sketched 29–34 dBA", "Sketched 50–70 g", "Sketched $5–9"]
  expect not tab.is_visible(button)
  tab.click("Cancel")
  tab.click("Shortlist")
  expect ranking(tab)[0] == "Graphite sheet: Undecided"
}

test "taking back is one step for Undo and Redo" {
  tab = open_tab("/")
  take_back(tab, "Dual blowers")
  for _ in 0..2 {
    expect names_in(tab, "simulated").has("Dual blowers") and badges_of(tab, 7) == ["Undecided"]
    expect figures_of(tab, 7) == ["75–81 °C", "38–42 dBA", "102–114 g", "$15–18"]
    expect temperature_trail(tab, "Dual blowers") == ["Simulated 75–81 °C"]
    tab.click("Undo")
    expect tab.is_disabled("Undo") and names_in(tab, "measured").has("Dual blowers")
    expect badges_of(tab, 7) == ["Ready to prototype", "In reserve"]
    expect temperature_trail(tab, "Dual blowers") == ["Simulated 75–81 °C", "Measured 77–78.5 °C"]
    tab.click("Redo")
  }
}

test "a slip is taken back after a reload, for good, and the name that came with it stays" {
  tab = open_tab("/")
  tab.click("Revise Vapor chamber")
  tab.type("Name", "Flat chamber")
  tab.type("Stage", "Measured")
  type_range(tab, "temperature", "750", "760")
  tab.click("Save")
  expect badges_of(tab, 1) == ["Misses a requirement"]
  expect tab.is_visible("5 of 9 still in the running")
  tab.reload()
  take_back(tab, "Flat chamber")
  expect names_in(tab, "simulated").has("Flat chamber") and figures_of(tab, 1)[0] == "74–79 °C"
  expect tab.is_visible("6 of 9 still in the running")

  trail: List<Text> = ["Sketched 72–83 °C", "Simulated 74–79 °C"]
  expect temperature_trail(tab, "Flat chamber") == trail
  tab.reload()
  other = send_to_colleague(tab)
  for it in [tab, other] {
    expect temperature_trail(it, "Flat chamber") == trail
    take_back(it, "Flat chamber")
    expect names_in(it, "sketched").has("Flat chamber") and figures_of(it, 1)[0] == "72–83 °C"
  }
}

test "there's no button until there's a revision, which a note isn't and a stage is" {
  tab = open_tab("/")
  tab.click("Add concept")
  expect not tab.is_visible(button)
  tab.click("Cancel")
  for (field, text) in [("Note", "Ask the supplier."), ("Stage", "Simulated")] {
    tab.click("Revise Louvered fins")
    tab.type(field, text)
    expect not tab.is_visible(button)
    tab.click("Save")
  }

  take_back(tab, "Louvered fins")
  expect names_in(tab, "sketched").has("Louvered fins")
  expect note_of(tab, 4) == "Ask the supplier."
}

test "any unsaved change disables the button, with the reason, until it's changed back" {
  (field, text) = each(
    ("Best temperature", "76"),
    ("Worst cost", ""),
    ("Stage", "simulated"),
    ("Note", "Loud."),
    ("Name", "Blowers"),
  )
  tab = open_tab("/")
  tab.click("Revise Dual blowers")
  saved = tab.value(field)
  tab.type(field, text)
  expect tab.is_disabled(button) and reason(tab) == unsaved
  tab.type(field, saved)
  expect not tab.is_disabled(button) and reason(tab) == ""
}

test "the stage that a card was moved to is an unsaved change" {
  tab = open_tab("/")
  tab.press_in(css("li:has(#concept-1) > button"), "space")
  for key in ["right", "space"] { tab.press(key) }
  expect tab.is_disabled(button) and reason(tab) == unsaved
}

test "nothing is taken back once another tab has replaced the revision" {
  (first, second) = (open_tab("/"), open_tab("/"))
  first.click("Revise Dual blowers")
  take_back(second, "Dual blowers")
  save_range(second, "Dual blowers", "temperature", "76", "80")
  expect first.is_disabled(button) and reason(first) == revised
  first.type("Note", "Loud.")
  expect reason(first) == revised
  first.click("Cancel")
  expect temperature_trail(first, "Dual blowers") == ["Simulated 75–81 °C", "Simulated 76–80 °C"]
}

test "taking back keeps the name and note that another tab has saved" {
  (first, second) = revise_in_two_tabs("Dual blowers")
  name = each("Dual blowers", "Blowers")
  second.type("Name", name)
  second.type("Note", "Loud.")
  second.click("Save")
  first.click(button)
  expect first.is_visible("Took back the last revision of {name}. Undo brings the revision back.")
  expect names_in(second, "concept-7") == [name] and note_of(second, 7) == "Loud."
  expect figures_of(second, 7)[0] == "75–81 °C"
}

type Meanwhile = revision | revision_and_back | taken_back | deletion | another_board

test "a click takes nothing back after a change that this tab hasn't yet heard of" {
  var board = example.laptop()
  measured = copy board.concepts[0].estimate
  meanwhile = each(Meanwhile.all)
  match meanwhile {
    :revision => board.revise(0, Estimate { ..measured, stage: :sketched })
    :revision_and_back => for stage in [Stage.sketched, :measured] {
      board.revise(0, Estimate { ..measured, stage })
    }
    :taken_back => board.take_back(0)
    :deletion => board.delete(0)
    :another_board => {
      board = board_of(["1 1 1 1"])
      board.revise(0, measured)
    }
  }

  tab = open_tab("/")
  tab.click("Revise Twin heat pipes")
  save_elsewhere(tab, board, is_heard: false)
  tab.click(button)
  expect tab.is_disabled(button)
  expect reason(tab) == if meanwhile is :deletion | :another_board { removed } else { revised }
  expect has_stored(tab, board) and tab.count(css(".toast")) == 0
}

test "taking back a rival's revision reopens what was dropped for it, and the notice says so" {
  tab = open_tab("/")
  take_back(tab, "Twin heat pipes")
  expect tab.is_visible(
    "Took back the last revision of Twin heat pipes, which reopens 1 dropped concept. "
      + "Undo brings the revision back."
  )
  expect names_in(tab, "dropped").is_empty()
  expect findings(tab, 3)[0] == "Reopened by a change to Twin heat pipes."
  tab.click("Undo")
  expect findings(tab, 3) == ["Dropped for Twin heat pipes."]
}

test "taking back a result reopens both of the concepts that it had beaten" {
  set_time_limit(120s)
  tab = open_tab("/")
  tab.click("Enter the result")
  type_range(tab, "temperature", "75", "75")
  tab.click("Save")
  expect tab.is_visible("4 of 9 still in the running")
  for (id, name) in [(7, "Dual blowers"), (5, "Loop heat pipe")] {
    expect findings(tab, id) == ["Beaten by Vapor chamber."]
    tab.click("Drop {name}")
  }

  take_back(tab, "Vapor chamber")
  expect tab.is_visible(
    "Took back the last revision of Vapor chamber, which reopens 2 dropped concepts. "
      + "Undo brings the revision back."
  )
  expect tab.is_visible("6 of 9 still in the running")
  expect names_in(tab, "dropped") == ["Skived copper block"]
}

test "a dropped concept goes to its previous stage's column" {
  tab = open_tab("/")
  tab.click("Drop Pin fin array")
  take_back(tab, "Pin fin array")
  expect names_in(tab, "simulated") == ["Vapor chamber", "Graphite sheet", "Pin fin array"]
  expect names_in(tab, "dropped") == ["Skived copper block"]
}
