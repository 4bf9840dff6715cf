import test_tabs { BrowserTab, css, open_tab }
import ../rules/samples { board_of }
import ../visiting { enter, findings, open_with, type_range }

with test_tabs

fn advice_on(tab: BrowserTab) -> List<Text> {
  tab.texts(css("#next-test :is(.title, .reason, .outcome, .chance, .conclusion)"))
}

test "the best test is shown with its odds, and the others can be paged through" {
  tab = open_tab("/")
  expect advice_on(tab) == [
    "Measure the temperature of Vapor chamber",
    "Its range of 74–79 °C keeps 2 contests open. On average, this test rules out 1.00 concepts.",
    "At 77 °C or less, it beats Dual blowers",
    "60%",
    // At 76 °C, the two would tie on all four measures.
    "At 75.99 °C or less, it beats Loop heat pipe",
    "40%",
  ]
  tab.click("Next best test")
  expect advice_on(tab)[0] == "Simulate the temperature of Louvered fins"
  expect advice_on(tab)[2..] == ["At 82 °C or more, it loses to Twin heat pipes", "73%"]
  tab.click("Next best test")
  expect advice_on(tab)[2..] == ["At $18.01 or more, it's over the limit", "67%"]
}

test "a result does what was promised, and the advice goes back to the best test" {
  tab = open_tab("/")
  tab.click("Next best test")
  tab.click("Enter the result")
  expect tab.is_focused("Best temperature")
  type_range(tab, "temperature", "82", "82")
  tab.click("Save")
  expect findings(tab, 4) == ["Beaten by Twin heat pipes."]
  expect advice_on(tab)[0] == "Measure the temperature of Vapor chamber"
}

test "a test is still recommended when no one result would decide anything" {
  tab = open_with(board_of(["70-80 30-40 50 5", "70-80 30-40 50 5"]))
  expect advice_on(tab) == [
    "Simulate the temperature of A",
    "Its range of 70–80 °C keeps 1 contest open. This test alone is unlikely to rule anything out.",
  ]
}

test "with nothing left to test, the page says what to do" {
  tab = open_with(board_of(["70 40 50 5", "80 30 50 5"]))
  tab.click("Revise A")
  tab.type("Stage", "Measured")
  tab.click("Save")
  expect advice_on(tab)[0].ends_with("Ready to prototype: A. Still to be measured: B.")
  enter(tab, "Cost limit", "4")
  expect advice_on(tab)[0].starts_with("No concept can meet the requirements.")
}

test "trying a result shows what would follow, and saves nothing" {
  tab = open_tab("/")
  expect tab.texts(css(".lit .outcome")) == ["At 77 °C or less, it beats Dual blowers"]
  tab.type("Try a result", "199")
  expect tab.texts(css(".supposing")) == ["What if it's 75.99 °C? That leaves 4 in the running."]
  tab.type("Try a result", "301")
  expect tab.count(css(".lit")) == 0 and tab.is_disabled("Undo")
  tab.click("Next best test")
  expect tab.texts(css(".supposing")) == ["What if it's 84.5 °C? That leaves 5 in the running."]
}

test "an outcome's bar covers the results that lead to it" {
  tab = open_with(board_of(["70-90 31 50 5", "85 30 50 5"]))
  expect tab.attribute(css("#next-test .bar"), "style") == "--hue: 230; left: 75%; width: 25%;"
}

test "a lone concept is tested against the board's own limit" {
  var board = board_of(["70 30 50-60 5"])
  board.set_limit(:weight, 57.5)
  tab = open_with(board)
  expect advice_on(tab) == [
    "Simulate the weight of A",
    "Its range of 50–60 g straddles the limit. On average, this test rules out 0.25 concepts.",
    "At 57.51 g or more, it's over the limit",
    "25%",
  ]
  tab.click("Enter the result")
  expect tab.is_focused("Best weight")
}

test "an outcome's bar has the color of the concept that would go out" {
  tab = open_with(board_of(["80 30 50 5", "70-90 30 50 5"]))
  expect (tab.attribute(css("#next-test li:first-child .bar"), "style") else "").starts_with(
    "--hue: 230;"
  )
  expect (tab.attribute(css("#next-test li:last-child .bar"), "style") else "").starts_with(
    "--hue: 7;"
  )
}
