import ./concept { Status }
import ./samples { ranges }

fn sketch(figures: Str) -> Estimate { Estimate { stage: :sketched, figures: ranges(figures) } }

// Each beats those after it. Fair and Poor are dropped for Good, and Awful for Fair.
fn chain() -> Board {
  var board = Board()
  board.add("Good", "", sketch("1-2 1 1 1"))
  board.add("Fair", "", sketch("3-4 1 1 1"))
  board.add("Poor", "", sketch("5-6 1 1 1"))
  board.add("Awful", "", sketch("7-8 1 1 1"))
  expect board.reject(1, 0) and board.reject(2, 0) and board.reject(3, 1)
  board
}

fn statuses(board: Board) -> List<Status> { board.in_order().map(concept => concept.status) }

test "a concept can't be dropped for itself, a worse rival or a missing one" {
  var board = chain()
  expect not board.reject(0, each(0, 1, 9))
  expect board == chain()
}

test "any revision reopens the rival's own rejections, and no others" {
  var board = chain()
  board.revise(0, each(sketch("1-9 1 1 1"), sketch("1 1 1 1"), Estimate {
    ..sketch("1-2 1 1 1"),
    stage: :measured,
  }))

  expect statuses(board) == [:in_play, :reopened("Good"), :reopened("Good"), :dropped(1)]
}

test "revising a dropped concept brings it back, with those that were dropped for it" {
  var board = chain()
  board.revise(1, sketch("3 1 1 1"))
  expect statuses(board) == [:in_play, :in_play, :dropped(0), :reopened("Fair")]
}

test "taking back retraces each revision, and stops at the first estimate" (later: [Estimate; 3]) {
  var board = chain(), versions = List<Board>()
  for estimate in later {
    if estimate != board.concepts[3].estimate { versions.push(board) }
    board.revise(3, estimate)
  }

  for version in reverse versions {
    board.take_back(3)
    expect board.concepts[3] == Concept { ..version.concepts[3], status: :in_play }
  }

  first = copy board
  board.take_back(each(0, 3, 9))
  expect board == first
}

// Fair is revised, and then the same concepts are dropped again.
fn revised_chain() -> Board {
  var board = chain()
  board.revise(1, sketch("3.5-4 1 1 1"))
  expect board.reject(1, 0) and board.reject(3, 1)
  board
}

test "taking back reopens the rejections that rested on the mistake, even those that would stand" {
  var board = revised_chain()
  board.take_back(1)
  expect statuses(board) == [:in_play, :in_play, :dropped(0), :reopened("Fair")]
}

test "taking back an estimate that a file's trail repeats reopens nothing" {
  var board = json.decode<Board>(json.encode(revised_chain()).replace("3.50", "3.00"))
  expect board.concepts[1].earlier == [board.concepts[1].estimate]
  board.take_back(1)
  expect board == chain()
}

test "deleting a rival reopens its rejections" {
  var board = chain()
  board.delete(0)
  expect statuses(board) == [:reopened("Good"), :reopened("Good"), :dropped(1)]
}

test "a new name, or the same estimate again, reopens nothing" {
  var board = chain()
  board.describe(0, "Great", "It has a note now.")
  board.revise(0, sketch("1-2 1 1 1"))
  expect statuses(board) == statuses(chain())
}

test "a name that's blank or taken gives way to a free one" {
  var board = chain()
  board.add("", "", sketch("1 1 1 1"))
  board.add("good", "", sketch("1 1 1 1"))
  board.describe(1, "Poor", "")
  board.describe(3, "AWFUL", "")
  expect board.in_order().map(concept => concept.name)
    == ["Good", "Poor 2", "Poor", "AWFUL", "Unnamed", "good 2"]
}

test "concepts that an arrangement leaves out come last" {
  var board = chain()
  board.arrange([2, 9, 0])
  expect board.in_order().map(concept => concept.id) == [2, 0, 1, 3]
}

test "a saved board reads back, unless it has been edited to drop a concept unfairly" {
  saved = json.encode(chain())
  expect json.try_decode<Board>(saved) == chain()
  expect json.try_decode<Board>(saved.replace(`"worst":2.00`, `"worst":2.50`)) is not none
  expect json.try_decode<Board>(saved.replace(`"worst":2.00`, `"worst":3.50`)) is none
}
