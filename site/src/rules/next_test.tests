import ./board { Board }
import ./concept { Estimate }
import ./contests { pair_up }
import ./figures { Hundredths }
import ./samples { SmallFigures, board_of, range }
import ./standing { standings }

fn running_on(board: Board) -> List<Concept> {
  standings(board).filter(it => it.verdict().is_in_running).map(it => it.concept)
}

fn trials_on(board: Board) -> List<Trial> {
  running = running_on(board)
  rank_trials(running, pair_up(running).contests, board.requirements)
}

fn summary(board: Board) -> List<Text> {
  trials_on(board).map(it => "{it.concept.name} {it.measure.name} {it.payoff()}")
}

test "a test that could rule out two concepts comes first, and a wide figure that decides nothing isn't listed" {
  board = board_of(["70-80 30 1-50 5", "74-90 31 52 5", "76-81 32 51 5"])
  expect summary(board) == ["A temperature 100", "B temperature 63", "C temperature 20"]
}

test "a concept that could go out in two ways is counted once" {
  var board = board_of(["70-90 31 50 5", "80 30 50 5"])
  board.set_limit(:temperature, 85)
  expect summary(board) == ["A temperature 50"]
  board.set_limit(:temperature, 80)
  expect trials_on(board)[0].outcomes.map(it => it.results) == [range("80-90")]
}

test "a result that would make an exact tie decides nothing" {
  trial = trials_on(board_of(["70-90 30 50 5", "80 30 50 5"]))[0]
  expect trial.outcomes.map(it => it.results) == [range("70-79.99"), range("80.01-90")]
}

test "if no one result decides anything, the figure that's in most contests comes first" {
  board = board_of(["70-80 30-40 50 5", "70-80 30-40 60-70 5", "90 30-40 50-70 4-6"])
  expect summary(board)[..4] == ["A noise 0", "B noise 0", "C noise 0", "C cost 0"]
}

// Enters each possible result on the board, and counts the concepts that it puts out.
fn payoff_by_trying(board: Board, concept: Concept, measure: Measure) -> Int {
  known = concept.figures().range(measure)
  var ruled_out = 0, tries = 0
  for units in known.best.units..=known.worst.units {
    var after = copy board
    figures = concept.figures().with_result(measure, Hundredths.units(units))
    after.revise(concept.id, Estimate { stage: :measured, figures })
    still_running = running_on(after).map(it => it.id)
    ruled_out += running_on(board).count(it => not still_running.has(it.id))
    tries += 1
  }

  (F64(ruled_out * 100) / F64(tries)).round().to_int() else panic("not a number")
}

test "each payoff matches trying every result" (drawn: [SmallFigures; 5], limited: Measure) {
  var board = Board()
  board.set_limit(limited, 0.03)
  for small in drawn {
    board.add("", "", Estimate { stage: :sketched, figures: small.figures() })
  }

  trials = trials_on(board)
  for concept in running_on(board) {
    for measure in Measure.all {
      trial = trials.first_where(it => it.concept.id == concept.id and it.measure == measure)
      expect (trial?.payoff() else 0) == payoff_by_trying(board, concept, measure)
    }
  }
}

test "between tests that are otherwise equal, the earlier stage comes first" {
  var board = board_of(["70-80 30 50 5", "70-80 30 50 5"])
  expect trials_on(board).map(it => it.concept.name) == ["A", "B"]
  board.revise(0, Estimate { ..board.in_order()[0].estimate, stage: :simulated })
  expect trials_on(board).map(it => it.concept.name) == ["B", "A"]
}

// The page's sentences take these for granted.
test "advice is only given for a contest or a limit, and none means that nothing is open" (
  drawn: [SmallFigures; 3],
  limited: Measure,
) {
  var board = Board()
  board.set_limit(limited, 0.03)
  for small in drawn {
    board.add("", "", Estimate { stage: :sketched, figures: small.figures() })
  }

  trials = trials_on(board)
  for trial in trials {
    expect trial.contests > 0 or trial.outcomes.map(it => it.consequence) == [:misses]
    expect trial.outcomes.all(it => it.results != trial.range())
  }

  is_settled = pair_up(running_on(board)).contests.is_empty()
    and standings(board).all(it => not it.verdict().is_in_running or it.at_risk.is_empty())
  expect trials.is_empty() == is_settled
}
