import test_tabs { BrowserTab, css, open_tab }
import ../rules/board { Board }
import ../rules/concept { Estimate }
import ../rules/samples { board_of, four_survivors, ranges, set_rates }
import ../visiting { enter, enter_rate, open_shortlist, ranking }

with test_tabs

fn revised(take board: Board, id: Int, figures: Str) -> Board {
  board.revise(id, Estimate { ..board.concepts[id].estimate, figures: ranges(figures) })
  board
}

fn without_piezo() -> Board { revised(four_survivors(), 2, "89 30 60 10") }

fn with_exact_figures() -> Board {
  revised(revised(without_piezo(), 0, "81 39 92 9.50"), 1, "75 37 100 14")
}

fn x_and_y() -> Board {
  var board = board_of(["80 30 50 10", "79.99 30 50 10.01"])
  board.describe(0, "X", "")
  board.describe(1, "Y", "")
  board
}

fn excesses(tab: BrowserTab) -> List<Text> { tab.texts(css(".excess")) }

test "the list runs from the lowest total, and a card has the same mark as its row" {
  tab = open_shortlist(four_survivors())
  expect ranking(tab)
    == ["Piezo: Undecided", "Pipes: Undecided", "Chamber: Undecided", "Blowers: In reserve"]
  expect excesses(tab) == ["$5.20 to $10.60 more", "$5.40 to $11 more", "$11.20 to $15.40 more"]
  tab.click("Board")
  expect tab.texts(css("#concept-2 .badge")) == ["Undecided"]
  expect tab.texts(css("#concept-3 .badge")) == ["Ready to prototype", "In reserve"]
  expect tab.count(css("button", text: "Drop")) == 0
}

test "more places shortlist more, but not a concept that may miss a requirement" {
  tab = open_shortlist(four_survivors())
  before = ranking(tab)
  enter(tab, "Places", "3")
  expect ranking(tab)
    == ["Piezo: Undecided", "Pipes: Shortlisted", "Chamber: Shortlisted", "Blowers: Undecided"]
  tab.click("Undo")
  expect ranking(tab) == before
}

test "a concept that's out of the running has no mark, and isn't listed" {
  tab = open_shortlist(without_piezo())
  expect ranking(tab) == ["Pipes: Undecided", "Chamber: Undecided", "Blowers: In reserve"]
  expect excesses(tab) == ["From $2 less to $2.20 more", "$3.80 to $6.60 more"]
  tab.click("Board")
  expect tab.texts(css("#concept-2 .badge")) == ["Misses a requirement"]
}

test "the bars share a scale, with a line at the first's total" {
  var board = board_of(["1 1 1 10-12", "0 1 1 10-14", "1 0 1 16-18"])
  set_rates(edit board, "0", "0", "0")
  tab = open_shortlist(board)
  expect tab.attribute(css("#ranked-1 .bar"), "style") == "--hue: 7; left: 5%; width: 54%;"
  expect tab.attribute(css("#ranked-2 .bar"), "style") == "--hue: 144; left: 59%; width: 36%;"
  expect tab.attribute(css("#ranked-2 .level"), "style") == "left: 23%;"
}

test "narrower rates can settle what exact figures don't" {
  tab = open_shortlist(with_exact_figures())
  expect excesses(tab)[0] == "From $0.30 less to $0.90 more"
  for (low, high, first, second) in [
    ("0.40", "0.60", "Pipes: Undecided", "Chamber: Undecided"),
    ("0.40", "0.55", "Pipes: Undecided", "Chamber: Undecided"),
    ("0.40", "0.54", "Pipes: Shortlisted", "Chamber: In reserve"),
    ("0.56", "0.60", "Chamber: Shortlisted", "Pipes: In reserve"),
  ] {
    enter_rate(tab, "temperature", low, high)
    expect ranking(tab) == [first, second, "Blowers: In reserve"]
  }
}

test "nothing is marked until the third rate is set, and a tie goes to the first added" {
  var board = x_and_y()
  board.arrange([1, 0])
  tab = open_shortlist(board)
  for rate in ["noise", "weight"] { enter_rate(tab, rate, "0", "0") }
  expect tab.has_text(css("#shortlist"), "Give all three rates") and tab.count(css(".mark")) == 0
  enter_rate(tab, "temperature", "0.99", "0.99")
  expect ranking(tab) == ["X: Shortlisted", "Y: In reserve"]
  expect excesses(tab) == ["$0 to $0.01 more"]
  enter_rate(tab, "temperature", "1", "1")
  expect ranking(tab) == ["X: Undecided", "Y: Undecided"] and excesses(tab) == ["The same total"]
}

test "the example has rates, and an empty list says so" {
  tab = open_tab("/")
  tab.click("Shortlist")
  expect ranking(tab).size == 6
  enter(tab, "Cost limit", "1")
  expect tab.is_visible("No concept is in the running.")
}

fn reasons(tab: BrowserTab, id: Int) -> List<Text> { tab.texts(css("#ranked-{id} .reasons li")) }

test "each undecided concept says why, and no other does" {
  tab = open_shortlist(four_survivors())
  expect reasons(tab, 2) == ["May miss the temperature limit."]
  for (id, rival) in [(0, "Chamber"), (1, "Pipes")] {
    expect reasons(tab, id) == [
      "Outranked by Piezo, which isn't safe.",
      "Close rival: {rival}. Results could settle this.",
    ]
  }

  expect reasons(tab, 3).is_empty()
  enter(tab, "Places", "3")
  expect reasons(tab, 0).is_empty()
  expect reasons(tab, 3) == ["Outranked by Piezo, which isn't safe."]
}

test "close rivals are told apart by what could settle them" {
  var board = board_of(["80 30 50 10", "80 30 50 10", "78 30 50 11", "82 30 50 9", "80 29 51 9-11"])
  set_rates(edit board, "0.40-0.60", "1", "1")
  expect reasons(open_shortlist(board), 0) == [
    "Close rival: E. Results could settle this.",
    "Close rivals: C and D. Results can't settle these: it takes narrower rates.",
    "Close rival: B. Results can't settle this: it's a tie.",
  ]
}
