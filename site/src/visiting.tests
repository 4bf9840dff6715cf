// What the page tests share.
import json
import test_tabs { BrowserTab, css, open_tab }
import ./rules/board { Board }

pub const storage_key = "cooling-funnel"

pub fn open_with(board: Board) -> BrowserTab {
  tab = open_tab("/")
  tab.store(:unsent, storage_key, json.encode(board))
  tab
}

pub fn names_in(tab: BrowserTab, section: Str) -> List<Text> { tab.texts(css("#{section} .name")) }

pub fn findings(tab: BrowserTab, id: Int) -> List<Text> {
  tab.texts(css("#concept-{id} .findings li"))
}

pub fn enter(tab: BrowserTab, field: Str, text: Str) {
  tab.type(field, text)
  tab.press("enter")
}

pub fn type_range(tab: BrowserTab, measure: Str, best: Str, worst: Str) {
  tab.type("Best {measure}", best)
  tab.type("Worst {measure}", worst)
}

pub fn choose_file(tab: BrowserTab, content: [u8]) {
  tab.add_file("board.json", "application/json", content)
  tab.type(css("input[type=file]"), "board.json")
}

pub fn open_shortlist(board: Board) -> BrowserTab {
  tab = open_with(board)
  tab.click("Shortlist")
  tab
}

pub fn enter_rate(tab: BrowserTab, rate: Str, low: Str, high: Str) {
  tab.type("Low {rate} rate", low)
  enter(tab, "High {rate} rate", high)
}

pub fn rates_shown(tab: BrowserTab) -> List<Text> {
  ["temperature", "noise", "weight"].map(
    rate => tab.value("Low {rate} rate") + " to " + tab.value("High {rate} rate")
  )
}

// The shortlist's rows, as in "Pipes: Undecided".
pub fn ranking(tab: BrowserTab) -> List<Text> {
  (names, marks) = (tab.texts(css(".ranked h3 .name")), tab.texts(css(".ranked .mark")))
  List.filled_by(names.size, at => "{names[at]}: {marks[at]}")
}
