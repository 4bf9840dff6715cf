import test_tabs { css, open_tab }
import ../visiting { enter }

test "the funnel has each concept at its step, with those that are out below it" with test_tabs {
  tab = open_tab("/")
  expect tab.texts(css("#funnel h2")) == ["6 of 9 still in the running"]
  expect tab.texts(css("#funnel .inside")) == ["E F G", "B", "", "A H"]
  expect tab.texts(css("#funnel .out .token")) == ["C", "D", "I"]

  // The dual blowers may now cost too much, so they aren't ready.
  enter(tab, "Cost limit", "17")
  expect tab.texts(css("#funnel .inside")) == ["E F G", "B", "H", "A"]
  tab.click("Open Dual blowers")
  expect tab.value("Worst cost") == "17.20"
}
