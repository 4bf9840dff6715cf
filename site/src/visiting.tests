// What the page tests share.
import json
import test_tabs { BrowserTab, css, open_tab }
import ./rules/board { Board }

// The browser's storage

const storage_key = "cooling-funnel"

// Puts this text where the board is kept, as another tab or another version of the page might.
pub fn store_text(tab: BrowserTab, text: Str, is_heard: Bool = true) {
  tab.store(:unsent, storage_key, text, is_heard: is_heard)
}

// Another tab saves this board. Unless `is_heard`, the news hasn't reached this tab yet.
pub fn save_elsewhere(tab: BrowserTab, board: Board, is_heard: Bool = true) {
  store_text(tab, json.encode(board), is_heard: is_heard)
}

pub fn text_in_storage(tab: BrowserTab) -> Text? { tab.stored(:unsent, storage_key) }

pub fn has_stored(tab: BrowserTab, board: Board) -> Bool {
  text_in_storage(tab) == json.encode(board)
}

// Opening the page

pub fn open_with(board: Board) -> BrowserTab {
  tab = open_tab("/")
  save_elsewhere(tab, board)
  tab
}

pub fn open_shortlist(board: Board) -> BrowserTab {
  tab = open_with(board)
  tab.click("Shortlist")
  tab
}

// Opens the example in two tabs, each with its editor on this concept.
pub fn revise_in_two_tabs(name: Str) -> (BrowserTab, BrowserTab) {
  (first, second) = (open_tab("/"), open_tab("/"))
  for tab in [first, second] { tab.click("Revise {name}") }
  (first, second)
}

// Using it

pub fn enter(tab: BrowserTab, field: Str, text: Str) {
  tab.type(field, text)
  tab.press("enter")
}

pub fn enter_rate(tab: BrowserTab, rate: Str, low: Str, high: Str) {
  tab.type("Low {rate} rate", low)
  enter(tab, "High {rate} rate", high)
}

pub fn type_range(tab: BrowserTab, measure: Str, best: Str, worst: Str) {
  tab.type("Best {measure}", best)
  tab.type("Worst {measure}", worst)
}

pub fn save_range(tab: BrowserTab, name: Str, measure: Str, best: Str, worst: Str) {
  tab.click("Revise {name}")
  type_range(tab, measure, best, worst)
  tab.click("Save")
}

pub fn choose_from_menu(tab: BrowserTab, item: Str) {
  tab.click("More")
  tab.click(item)
}

pub fn choose_file(tab: BrowserTab, content: [u8]) {
  tab.add_file("board.json", "application/json", content)
  tab.type(css("input[type=file]"), "board.json")
}

// Downloads the board, and opens that file in another browser, whose tab it returns.
pub fn send_to_colleague(tab: BrowserTab) -> BrowserTab {
  choose_from_menu(tab, "Download this board")
  other = open_tab("/", browser: "colleague")
  choose_file(other, tab.downloads()[0].body)
  other
}

// Reloads the page, and says whether the browser asked first.
pub fn asks_on_reload(tab: BrowserTab) -> Bool {
  tab.reload()
  tab.browser_messages().has("Leave site?")
}

// Reading it

pub fn says_it_is_overtaken(tab: BrowserTab) -> Bool {
  tab.is_visible(
    "Another tab has changed the board, so this tab's changes can't be saved. "
      + "Download this tab's board to keep them, and then reload."
  )
}

pub fn names_in(tab: BrowserTab, section: Str) -> List<Text> { tab.texts(css("#{section} .name")) }

// A card's temperature, noise, weight and cost.
pub fn figures_of(tab: BrowserTab, id: Int) -> List<Text> {
  tab.texts(css("#concept-{id} .figure"))
}

pub fn note_of(tab: BrowserTab, id: Int) -> Text { tab.texts(css("#concept-{id} .note")).join("") }

pub fn badges_of(tab: BrowserTab, id: Int) -> List<Text> { tab.texts(css("#concept-{id} .badge")) }

pub fn findings(tab: BrowserTab, id: Int) -> List<Text> {
  tab.texts(css("#concept-{id} .findings li"))
}

pub fn rates_shown(tab: BrowserTab) -> List<Text> {
  ["temperature", "noise", "weight"].map(
    rate => tab.value("Low {rate} rate") + " to " + tab.value("High {rate} rate")
  )
}

// The shortlist's rows, as in "Pipes: Undecided".
pub fn ranking(tab: BrowserTab) -> List<Text> {
  (names, marks) = (tab.texts(css(".ranked h3 .name")), tab.texts(css(".ranked .mark")))
  List.filled_by(names.size, at => "{names[at]}: {marks[at]}")
}
