import test_tabs { css, open_tab }
import ../visiting { enter, findings }

with test_tabs

test "a limit can be tightened or cleared, and a mistyped one changes nothing" {
  tab = open_tab("/")
  enter(tab, "Weight limit", "107.5")
  expect findings(tab, 7) == ["Over the limit on weight, even at best."]
  enter(tab, "Weight limit", each("heavy", "-1", "1.234"))
  expect tab.value("Weight limit") == "107.5"
  expect tab.has_text(css(".toast"), "The weight limit must be a number")
  enter(tab, "Weight limit", "")
  expect findings(tab, 7).is_empty()
}

test "a limit is saved on leaving its field, and the field then follows the board" {
  tab = open_tab("/")
  tab.type("Cost limit", "25")
  tab.press("tab")
  tab.focus("Cost limit")
  for key in ["end", "0", "backspace"] { tab.press(key) }
  tab.click("Undo")
  expect tab.value("Cost limit") == "18"
}
