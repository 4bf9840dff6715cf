import test_tabs { css, open_tab }
import ../visiting { names_in }

with test_tabs

test "a card that's moved to another stage stays put until its figures are saved" {
  tab = open_tab("/")
  tab.press_in(css("li:has(#concept-4) > button"), "space")
  tab.press("right")
  tab.press("space")
  expect tab.value("Stage") == "simulated" and tab.value("Best temperature") == "79"
  answer = each("Save", "Cancel")
  tab.click(answer)
  expect names_in(tab, "simulated").has("Louvered fins") == (answer == "Save")
  expect names_in(tab, "sketched").has("Louvered fins") == (answer == "Cancel")
}

test "cards keep the order that they're put in, which reopens nothing" {
  tab = open_tab("/")
  tab.press_in(css("li:has(#concept-0) > button"), "space")
  for key in ["down", "down", "space"] { tab.press(key) }
  tab.reload()
  expect names_in(tab, "measured") == ["Dual blowers", "Pin fin array", "Twin heat pipes"]
  expect names_in(tab, "sketched") == ["Louvered fins", "Loop heat pipe", "Piezo jets"]
  expect names_in(tab, "dropped") == ["Skived copper block"]
}

test "a card can be dragged with the mouse" {
  tab = open_tab("/")
  tab.resize(1400, 1400)
  tab.drag(css("#concept-1 h3"), css("#concept-7 h3"))
  expect tab.value("Name") == "Vapor chamber" and tab.value("Stage") == "measured"
}
