import test_tabs { css, open_tab }
import ../rules/samples { board_of }
import ../visiting { figures_of, findings, names_in, open_with }

with test_tabs

test "a first visit shows the example, with each card under its stage" {
  tab = open_tab("/")
  expect names_in(tab, "sketched") == ["Louvered fins", "Loop heat pipe", "Piezo jets"]
  expect names_in(tab, "simulated") == ["Vapor chamber", "Graphite sheet"]
  expect names_in(tab, "measured") == ["Twin heat pipes", "Dual blowers", "Pin fin array"]
  expect figures_of(tab, 0) == ["81–82 °C", "38.5–39.5 dBA", "92–94 g", "$9.40–9.80"]
}

test "cards say which concepts are ready, beaten or over a limit" {
  tab = open_tab("/")
  expect tab.texts(css("#measured .verdict"))
    == ["Ready to prototype", "Ready to prototype", "Beaten"]
  expect tab.texts(css("#concept-2 .verdict")) == ["Misses a requirement"]
  expect findings(tab, 2) == ["Over the limit on temperature, even at best."]
  expect tab.texts(css(".figure.danger")) == ["91–96 °C"]
  expect findings(tab, 6) == ["May go over on temperature and cost."]
  expect tab.texts(css("#concept-6 .figure.warning")) == ["83–92 °C", "$15–19"]
  expect findings(tab, 8) == ["Beaten by Twin heat pipes."]
}

test "bars and limits are drawn on one scale" {
  var board = board_of(["10-20 1 1 1", "70-100 1 1 1"])
  board.set_limit(:temperature, 80)
  tab = open_with(board)
  expect tab.attribute(css("#concept-1 dd:nth-child(2) .bar"), "style")
    == "--hue: 7; left: 65%; width: 30%;"
  expect tab.attribute(css("#concept-0 .over-limit"), "style") == "left: 75%;"
}

test "only a beaten concept can be dropped, and it can be restored" {
  tab = open_tab("/")
  expect tab.count(css("button", text: "Drop")) == 1
  tab.click("Drop Pin fin array")
  tab.reload()
  expect names_in(tab, "dropped") == ["Skived copper block", "Pin fin array"]
  expect findings(tab, 8) == ["Dropped for Twin heat pipes."]
  tab.click("Restore Skived copper block")
  expect names_in(tab, "dropped") == ["Pin fin array"]
  expect findings(tab, 3) == ["Beaten by Twin heat pipes."]
}

test "missing a requirement is no ground for a drop, and no bar to one" {
  var board = board_of(["90 30 50 5", "95 31 50 5", "70 40 50 5"])
  board.set_limit(:temperature, 85)
  tab = open_with(board)
  expect findings(tab, 1) == ["Over the limit on temperature, even at best.", "Beaten by A."]
  expect tab.count(css("button", text: "Drop")) == 1
  tab.click("Drop B")
  expect tab.has_text(css(".toast"), "Dropped B. It comes back if A is revised.")
}

test "a concept is dropped for the unbeaten rival, and only that one's revision reopens it" {
  tab = open_with(board_of(["5-6 1 1 1", "3-4 1 1 1", "1-2 1 1 1"]))
  tab.click("Drop A")
  for (revised, finding) in [("B", "Dropped for C."), ("C", "Reopened by a change to C.")] {
    tab.click("Revise {revised}")
    tab.type("Stage", "Simulated")
    tab.click("Save")
    expect findings(tab, 0)[0] == finding
  }
}
