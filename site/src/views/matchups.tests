import test_tabs { css, open_tab }
import ../rules/samples { board_of }
import ../visiting { enter, open_with }

with test_tabs

test "each open contest names the figure that keeps it open" {
  tab = open_tab("/")
  tab.click("Contests")
  expect tab.texts(css(".matchup h3 .name")).chunks(2).list().map(pair => pair.join(" > ")) == [
    "Vapor chamber > Loop heat pipe",
    "Twin heat pipes > Louvered fins",
    "Vapor chamber > Dual blowers",
    "Twin heat pipes > Loop heat pipe",
    "Dual blowers > Loop heat pipe",
    "Piezo jets > Loop heat pipe",
    "Louvered fins > Loop heat pipe",
  ]
  expect tab.texts(css(".story p")) == [
    "Kept open by the temperature of Loop heat pipe.",
    "Kept open by the temperature of Louvered fins.",
    "Kept open by the temperature of Vapor chamber.",
    "Kept open by the temperature of Loop heat pipe, and also by noise.",
    "Kept open by the noise of Loop heat pipe, and also by temperature, weight and cost.",
    "Kept open by the temperature of Piezo jets, and also by cost.",
    "Kept open by the noise of Loop heat pipe, and also by temperature and weight.",
  ]
  expect tab.texts(css("h3 .muted"))[3..6] == ["could beat", "could beat or lose to", "could beat"]
}

test "a card leads to its own contests and trade-offs" {
  tab = open_tab("/")
  expect tab.texts(css("#sketched .link"))
    == ["2 open contests", "5 open contests", "1 open contest"]
  tab.click(css("#concept-4 .link"))
  expect tab.texts(css(".key .figure")) == ["81–82 °C", "79–90 °C", "40–42 dBA", "38–41 dBA"]
  expect tab.texts(css(".comparison small"))
    == ["key figure", "clear", "clear", "clear", "open", "key figure", "open", "clear"]
  expect tab.count(css(".trade-off")) == 3
  expect tab.texts(css(".trade-off :is(.name, .muted)"))[..4]
    == ["Vapor chamber", "wins on noise", "Louvered fins", "wins on cost"]
}

test "all the contests show again if the chosen concept falls out of the running" {
  tab = open_tab("/")
  tab.click(css("#concept-4 .link"))
  enter(tab, "Noise limit", "39.5")
  expect tab.value("Contests of") == "" and tab.count(css(".matchup")) == 5
}

test "a contest's two ranges are drawn on one scale" {
  tab = open_with(board_of(["10-50 30 50 5", "40-100 31 50 5"]))
  tab.click("Contests")
  expect tab.attribute(css(".key .track:first-of-type .bar"), "style")
    == "--hue: 230; left: 5%; width: 40%;"
  expect tab.attribute(css(".key .track:last-of-type .bar"), "style")
    == "--hue: 7; left: 35%; width: 60%;"
}

test "twins are a trade-off in which neither has an advantage" {
  tab = open_with(board_of(["70 30 50 5", "70 30 50 5"]))
  tab.click("Contests")
  expect tab.texts(css(".trade-off .muted")) == ["ties on every measure", "ties on every measure"]
}
