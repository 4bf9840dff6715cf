// README.md's walk through the example. If this has to change, so does that.
import test_tabs { BrowserTab, css, open_tab }
import ./visiting {
  badges_of, enter, figures_of, findings, names_in, ranking, save_range, type_range,
}

with test_tabs

fn type_result(tab: BrowserTab, recommended: Str, degrees: Str) {
  expect tab.texts(css("#next-test .title")) == [recommended]
  tab.click("Enter the result")
  type_range(tab, "temperature", degrees, degrees)
}

test "the README's steps work as they're written" {
  set_time_limit(120s)
  tab = open_tab("/")
  expect ["Temperature", "Noise", "Weight", "Cost"].map(it => tab.value("{it} limit"))
    == ["88", "42", "120", "18"]

  // 1. See what's out.
  expect tab.is_visible("6 of 9 still in the running")
  expect figures_of(tab, 2)[0] == "91–96 °C" and badges_of(tab, 2) == ["Misses a requirement"]
  expect figures_of(tab, 0) == ["81–82 °C", "38.5–39.5 dBA", "92–94 g", "$9.40–9.80"]
  expect figures_of(tab, 8) == ["85–86.5 °C", "41–42 dBA", "99–101 g", "$10.80–11.40"]
  tab.click("Drop Pin fin array")

  // 2. See what's still open.
  tab.click("Contests")
  expect tab.has_text(
    css(".matchup", showing: "Kept open by the temperature of Vapor chamber."),
    "Dual blowers",
  )
  tab.click("Board")

  // 3. Run the best next test.
  expect tab.texts(css("#next-test li"))[0] == "At 77 °C or less, it beats Dual blowers 60%"
  type_result(tab, "Measure the temperature of Vapor chamber", "75")
  expect tab.texts(css(".effects p:not(.new-mark) :is(.name, .badge)"))
    == ["Loop heat pipe", "Beaten", "Dual blowers", "Beaten"]
  for button in ["Save", "Drop Loop heat pipe", "Drop Dual blowers"] { tab.click(button) }
  expect tab.is_visible("4 of 9 still in the running")

  // 4. Go on testing.
  type_result(tab, "Simulate the temperature of Louvered fins", "85")
  tab.click("Save")
  expect findings(tab, 4) == ["Beaten by Twin heat pipes."]
  type_result(tab, "Simulate the temperature of Piezo jets", "90")
  tab.click("Save")
  expect badges_of(tab, 6) == ["Misses a requirement"]
  expect tab.is_visible("2 of 9 still in the running")

  // 5. Choose what to build.
  tab.click("Shortlist")
  expect ranking(tab) == ["Twin heat pipes: Undecided", "Vapor chamber: Undecided"]
  expect tab.texts(css(".excess")) == ["From $3.88 less to $5.98 more"]
  enter(tab, "Places", "2")
  expect ranking(tab) == ["Twin heat pipes: Shortlisted", "Vapor chamber: Shortlisted"]
  expect tab.is_visible("The shortlist is settled")

  // 6. Correct a result.
  tab.click("Board")
  save_range(tab, "Vapor chamber", "temperature", "75", "78")
  expect names_in(tab, "dropped") == ["Skived copper block", "Pin fin array"]
}
