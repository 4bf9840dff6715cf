import test_tabs { BrowserTab, css, open_tab }
import ../rules/board { Board }
import ../rules/concept { Estimate }
import ../rules/samples { board_of, four_survivors, ranges, set_rates }
import ../visiting {
  badges_of, enter, enter_rate, open_shortlist, ranking, save_elsewhere, type_range,
}

with test_tabs

fn revised(take board: Board, id: Int, figures: Str) -> Board {
  board.revise(id, Estimate { ..board.concepts[id].estimate, figures: ranges(figures) })
  board
}

fn without_piezo() -> Board { revised(four_survivors(), 2, "89 30 60 10") }

fn with_exact_figures() -> Board {
  revised(revised(without_piezo(), 0, "81 39 92 9.50"), 1, "75 37 100 14")
}

fn x_and_y() -> Board {
  var board = board_of(["80 30 50 10", "79.99 30 50 10.01"])
  board.describe(0, "X", "")
  board.describe(1, "Y", "")
  board
}

fn excesses(tab: BrowserTab) -> List<Text> { tab.texts(css(".excess")) }

test "the list runs from the lowest total, and a card has the same mark as its row" {
  tab = open_shortlist(four_survivors())
  expect ranking(tab)
    == ["Piezo: Undecided", "Pipes: Undecided", "Chamber: Undecided", "Blowers: In reserve"]
  expect excesses(tab) == ["$5.20 to $10.60 more", "$5.40 to $11 more", "$11.20 to $15.40 more"]
  tab.click("Board")
  expect badges_of(tab, 2) == ["Undecided"]
  expect badges_of(tab, 3) == ["Ready to prototype", "In reserve"]
  expect tab.count(css("button", text: "Drop")) == 0
}

test "more places shortlist more, but not a concept that may miss a requirement" {
  tab = open_shortlist(four_survivors())
  before = ranking(tab)
  enter(tab, "Places", "3")
  expect ranking(tab)
    == ["Piezo: Undecided", "Pipes: Shortlisted", "Chamber: Shortlisted", "Blowers: Undecided"]
  tab.click("Undo")
  expect ranking(tab) == before
}

test "a concept that's out of the running has no mark, and isn't listed" {
  tab = open_shortlist(without_piezo())
  expect ranking(tab) == ["Pipes: Undecided", "Chamber: Undecided", "Blowers: In reserve"]
  expect excesses(tab) == ["From $2 less to $2.20 more", "$3.80 to $6.60 more"]
  tab.click("Board")
  expect badges_of(tab, 2) == ["Misses a requirement"]
}

test "the bars share a scale, with a line at the first's total" {
  var board = board_of(["1 1 1 10-12", "0 1 1 10-14", "1 0 1 16-18"])
  set_rates(edit board, "0", "0", "0")
  tab = open_shortlist(board)
  expect tab.attribute(css("#ranked-1 .bar"), "style") == "--hue: 7; left: 5%; width: 54%;"
  expect tab.attribute(css("#ranked-2 .bar"), "style") == "--hue: 144; left: 59%; width: 36%;"
  expect tab.attribute(css("#ranked-2 .level"), "style") == "left: 23%;"
}

test "narrower rates can settle what exact figures don't" {
  tab = open_shortlist(with_exact_figures())
  expect excesses(tab)[0] == "From $0.30 less to $0.90 more"
  for (low, high, first, second) in [
    ("0.40", "0.60", "Pipes: Undecided", "Chamber: Undecided"),
    ("0.40", "0.55", "Pipes: Undecided", "Chamber: Undecided"),
    ("0.40", "0.54", "Pipes: Shortlisted", "Chamber: In reserve"),
    ("0.56", "0.60", "Chamber: Shortlisted", "Pipes: In reserve"),
  ] {
    enter_rate(tab, "temperature", low, high)
    expect ranking(tab) == [first, second, "Blowers: In reserve"]
  }
}

test "nothing is marked until the third rate is set, and a tie goes to the first added" {
  var board = x_and_y()
  board.arrange([1, 0])
  tab = open_shortlist(board)
  for rate in ["noise", "weight"] { enter_rate(tab, rate, "0", "0") }
  expect tab.has_text(css("#shortlist"), "Give all three rates") and tab.count(css(".mark")) == 0
  enter_rate(tab, "temperature", "0.99", "0.99")
  expect ranking(tab) == ["X: Shortlisted", "Y: In reserve"]
  expect excesses(tab) == ["$0 to $0.01 more"]
  enter_rate(tab, "temperature", "1", "1")
  expect ranking(tab) == ["X: Undecided", "Y: Undecided"] and excesses(tab) == ["The same total"]
}

test "the example has rates, and an empty list says so" {
  tab = open_tab("/")
  tab.click("Shortlist")
  expect ranking(tab).size == 6
  enter(tab, "Cost limit", "1")
  expect tab.is_visible("No concept is in the running.")
}

fn reasons(tab: BrowserTab, id: Int) -> List<Text> { tab.texts(css("#ranked-{id} .reasons li")) }

test "each undecided concept says why, and no other does" {
  tab = open_shortlist(four_survivors())
  expect reasons(tab, 2) == ["May miss the temperature limit."]
  for (id, rival) in [(0, "Chamber"), (1, "Pipes")] {
    expect reasons(tab, id) == [
      "Outranked by Piezo, which isn't safe.",
      "Close rival: {rival}. Results could settle this.",
    ]
  }

  expect reasons(tab, 3).is_empty()
  enter(tab, "Places", "3")
  expect reasons(tab, 0).is_empty()
  expect reasons(tab, 3) == ["Outranked by Piezo, which isn't safe."]
}

test "close rivals are told apart by what could settle them" {
  var board = board_of(["80 30 50 10", "80 30 50 10", "78 30 50 11", "82 30 50 9", "80 29 51 9-11"])
  set_rates(edit board, "0.40-0.60", "1", "1")
  expect reasons(open_shortlist(board), 0) == [
    "Close rival: E. Results could settle this.",
    "Close rivals: C and D. Results can't settle these: it takes narrower rates.",
    "Close rival: B. Results can't settle this: it's a tie.",
  ]
}

fn advice(tab: BrowserTab) -> Text { tab.texts(css("#what-to-test h3"))[0] }

test "the test is a figure that straddles a limit, and entering it can settle the shortlist" {
  tab = open_shortlist(four_survivors())
  expect advice(tab) == "Simulate the temperature of Piezo"
  expect tab.has_text(css("#what-to-test"), "Its range of 86–90 °C is worth up to $2.40.")
  tab.click(css("#what-to-test button", text: "Enter the result"))
  expect tab.is_focused("Best temperature") and tab.value("Name") == "Piezo"
  type_range(tab, "temperature", "87", "87")
  tab.click("Save")
  expect advice(tab) == "The shortlist is settled" and tab.count(css("#what-to-test button")) == 0

  enter(tab, "Places", "2")
  expect ranking(tab)
    == ["Piezo: Shortlisted", "Pipes: Undecided", "Chamber: Undecided", "Blowers: In reserve"]
  expect advice(tab) == "Remeasure the temperature of Pipes"
  expect tab.has_text(css("#what-to-test"), "is worth up to $1.20.")
}

test "there's no test where only the rates are in doubt" {
  tab = open_shortlist(with_exact_figures())
  expect advice(tab) == "Tests can't settle the shortlist"
  expect tab.count(css("#what-to-test button")) == 0
}

// Chamber outranks both of the others, and at 80 °C or less it beats Pipes too.
fn three_for_two_places(graphite_cost: Str) -> Board {
  var board = board_of(["76-82 36 90 9", "80 40 100 12", "86 37 85 {graphite_cost}"])
  for id, name in ["Chamber", "Pipes", "Graphite"] { board.describe(id, name, "") }
  set_rates(edit board, "0.40-0.60", "0.80-1.20", "0.08-0.12")
  board.set_places(2)
  board
}

fn expect_chamber_could_beat_pipes(tab: BrowserTab) {
  expect tab.texts(css("#what-to-test :is(h3, p)")) == [
    "A result may still change the shortlist",
    "Chamber could beat Pipes, which would then be out of the running.",
  ]
}

test "tests aren't given up on while a result could have an undecided concept beaten" {
  tab = open_shortlist(three_for_two_places("13.50"))
  expect ranking(tab) == ["Chamber: Shortlisted", "Pipes: Undecided", "Graphite: Undecided"]
  expect_chamber_could_beat_pipes(tab)
  result = each("78", "81")
  tab.click("Open Chamber")
  type_range(tab, "temperature", result, result)
  tab.click("Save")
  if result == "78" {
    expect ranking(tab) == ["Chamber: Shortlisted", "Graphite: Shortlisted"]
    expect advice(tab) == "The shortlist is settled"
  } else {
    expect ranking(tab) == ["Chamber: Shortlisted", "Pipes: Undecided", "Graphite: Undecided"]
    expect advice(tab) == "Tests can't settle the shortlist"
  }
}

test "the shortlist isn't settled while a result could have a shortlisted concept beaten" {
  tab = open_shortlist(three_for_two_places("20"))
  expect ranking(tab) == ["Chamber: Shortlisted", "Pipes: Shortlisted", "Graphite: In reserve"]
  expect_chamber_could_beat_pipes(tab)
  enter(tab, "Places", "1")
  expect ranking(tab) == ["Chamber: Shortlisted", "Pipes: In reserve", "Graphite: In reserve"]
  expect advice(tab) == "The shortlist is settled"
}

test "of two rivals that could beat a concept, the first in the list is named" {
  var board = board_of(["80 40 100 12", "76-82 36 90 9", "77-83 37 70 8"])
  set_rates(edit board, "0.40-0.60", "0.80-1.20", "0.08-0.12")
  board.set_places(3)
  tab = open_shortlist(board)
  expect ranking(tab) == ["C: Shortlisted", "B: Shortlisted", "A: Shortlisted"]
  expect tab.texts(css("#what-to-test p"))
    == ["C could beat A, which would then be out of the running."]
  expect tab.count(css("#what-to-test button")) == 0
  tab.click("Contests")
  expect tab.texts(css(".matchup h3 .name")) == ["B", "A", "C", "A"]
}

test "a shortlisted rival's figure can be the test, and one in reserve's can't" {
  var board = board_of(["2 3 1 5-12", "1 3 2 11", "3 2 1 11.50-13", "1 1 3 20-90"])
  set_rates(edit board, "0", "0", "0")
  board.set_places(2)
  board.set_limit(:cost, 50)
  tab = open_shortlist(board)
  expect ranking(tab) == ["A: Undecided", "B: Shortlisted", "C: Undecided", "D: In reserve"]
  expect advice(tab) == "Simulate the cost of A"

  changed = revised(revised(board, 0, "2 3 1 10.50-12"), 1, "1 3 2 7-11")
  save_elsewhere(tab, changed)
  expect ranking(tab)[0] == "B: Shortlisted" and advice(tab) == "Simulate the cost of B"
}

test "a figure that straddles a limit is tested even if its rate is nothing" {
  var board = board_of(["80 30-50 50-70 10-20"])
  set_rates(edit board, "0", "0", "0")
  board.set_limit(:noise, 40)
  board.set_limit(:weight, 60)
  tab = open_shortlist(board)
  expect reasons(tab, 0) == ["May miss the noise and weight limits."]
  expect advice(tab) == "Simulate the noise of A"
}

fn new_marks(tab: BrowserTab) -> List<Text> { tab.texts(css(".new-mark :is(.name, .badge)")) }

test "the editor lists the marks that saving would change, or take away" {
  tab = open_shortlist(four_survivors())
  tab.click("Open Piezo")
  expect new_marks(tab).is_empty()
  type_range(tab, "temperature", "87", "87")
  expect new_marks(tab) == ["Pipes", "In reserve", "Chamber", "In reserve", "Piezo", "Shortlisted"]
  type_range(tab, "temperature", "89", "89")
  expect new_marks(tab) == ["Piezo", "No longer marked"]
  tab.click("Save")
  expect ranking(tab) == ["Pipes: Undecided", "Chamber: Undecided", "Blowers: In reserve"]
}

test "the editor shows a new concept's mark, unless a rate is missing" {
  var board = without_piezo()
  has_rates = each(true, false)
  if not has_rates { board.set_rate(:weight, none) }
  tab = open_shortlist(board)
  tab.click("Add concept")
  tab.type("Name", "Foam")
  for measure in ["temperature", "noise", "weight"] { type_range(tab, measure, "20", "30") }
  type_range(tab, "cost", "15", "16")
  expect new_marks(tab).join(" ")
    == if has_rates { "Pipes In reserve Chamber In reserve Foam Shortlisted" } else { "" }
}
