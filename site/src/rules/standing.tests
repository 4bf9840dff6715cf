import ./concept { Estimate }
import ./samples { board_of, ranges }

fn verdicts(board: Board) -> List<Verdict> { standings(board).map(it => it.verdict()) }

test "the rival that's named is one that nothing beats" {
  board = board_of(["5-6 1 1 1", "3-4 1 1 1", "1-2 1 1 1"])
  expect standings(board).map(it => it.beaten_by?.name else "nobody") == ["C", "C", "nobody"]
}

test "twins both stay in the running" {
  expect verdicts(board_of(["1 1 1 1", "1 1 1 1"])) == [:contender, :contender]
}

test "a concept is ready once it's measured and surely meets every requirement" {
  var board = board_of(["80-90 1 1 1"])
  expect verdicts(board) == [:contender]
  board.revise(0, Estimate { stage: :measured, figures: ranges("84-86 1 1 1") })
  expect verdicts(board) == [:ready]
  board.set_limit(:temperature, 85)
  expect verdicts(board) == [:contender]
  board.set_limit(:temperature, 83)
  expect verdicts(board) == [:misses]
}
