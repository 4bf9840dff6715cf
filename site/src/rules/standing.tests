import ./concept { Estimate }
import ./samples { board_of, ranges }

fn verdicts(board: Board) -> List<Verdict> { standings(board).map(it => it.verdict()) }

test "the rival that's named is one that nothing beats" {
  board = board_of(["5-6 1 1 1", "3-4 1 1 1", "1-2 1 1 1"])
  expect standings(board).map(it => it.beaten_by?.name else "nobody") == ["C", "C", "nobody"]
}

test "of several rivals, one that's beaten itself is never named" {
  // All the others beat D, but A beats B and E beats C.
  board = board_of(["9 9 9 1", "9 9 9 2", "1 1 1 8", "9 9 9 9", "1 1 1 7"])
  expect standings(board).map(it => it.beaten_by?.name else "-") == ["-", "A", "E", "E", "-"]
}

test "a dropped concept is still listed, in its place, but isn't in the running" {
  var board = board_of(["1 2 1 1", "5 5 5 5", "2 1 1 1"])
  board.reject(1, 0)
  board.arrange([2, 1, 0])
  expect verdicts(board) == [:contender, :dropped, :contender]
  expect in_running(standings(board)).map(it => it.name) == ["C", "A"]
}

test "twins both stay in the running" {
  expect verdicts(board_of(["1 1 1 1", "1 1 1 1"])) == [:contender, :contender]
}

test "a concept is ready once it's measured and surely meets every requirement" {
  var board = board_of(["80-90 1 1 1"])
  expect verdicts(board) == [:contender]
  board.revise(0, Estimate { stage: :measured, figures: ranges("84-86 1 1 1") })
  expect verdicts(board) == [:ready]
  board.set_limit(:temperature, 85)
  expect verdicts(board) == [:contender]
  board.set_limit(:temperature, 83)
  expect verdicts(board) == [:misses]
}
