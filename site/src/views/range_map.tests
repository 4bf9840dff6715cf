import test_tabs { BrowserTab, css, open_tab, role }
import ../rules/samples { board_of }
import ../visiting { open_with }

fn place_of(tab: BrowserTab, region: Str) -> Text {
  style = tab.attribute(region, "style") else ""
  style.split(';').list().map(it => it.trim()).filter(it => it.ends_with("%")).sorted().join(", ")
}

test "a concept's box spans its ranges on the chosen axes" with test_tabs {
  var board = board_of(["10-30 20-50 1 7-9", "60-100 50-65 1 0-1"])
  board.set_limit(:cost, 8)
  board.set_limit(:temperature, 70)
  tab = open_with(board)
  tab.click("Map")
  expect place_of(tab, "A: 10–30 °C, $7–9") == "bottom: 5%, height: 20%, left: 75%, width: 20%"
  expect tab.attribute(css(".x-limit"), "style") == "left: 85%;"
  expect tab.attribute(css(".y-limit"), "style") == "bottom: 65%;"
  expect tab.texts(css(".x-tick span")) == ["$0", "$2", "$4", "$6", "$8"]

  tab.type("Up", "Noise")
  expect place_of(tab, "B: 50–65 dBA, $0–1") == "bottom: 65%, height: 30%, left: 5%, width: 10%"
  expect tab.texts(css(".y-tick span")) == ["20 dBA", "30 dBA", "40 dBA", "50 dBA", "60 dBA"]
}

test "the map keeps its axes through a look at the contests, and a box opens its editor"
    with test_tabs {
  set_time_limit(120s)
  tab = open_tab("/")
  tab.click("Map")
  tab.type("Across", "Weight")
  tab.click("Contests")
  tab.type("Contests of", "Piezo jets")
  expect tab.texts(css(".matchup h3 :is(.name, .muted)"))
    == ["Piezo jets", "could beat", "Loop heat pipe"]
  expect tab.count(css(".trade-off")) == 4

  tab.click("Map")
  expect tab.value("Across") == "weight"
  tab.click("Piezo jets: 83–92 °C, 58–78 g")
  expect tab.value("Name") == "Piezo jets" and tab.value("Stage") == "sketched"
  tab.press("escape")
  expect tab.count(role(:dialog)) == 0 and not tab.is_visible("Keep editing")
}
