// Which results of testing one figure would put a concept out of the running. Each function
// returns exactly the part of the figure's range that would.
import ./beating { beats }
import ./figures { Amount, Figures, Hundredths, Measure, Range }

const smallest_step: Hundredths = 0.01

spec fn is_in(amount: Amount, results: Range?) -> Bool {
  results is some(range) and range.has(amount)
}

pub fn winning_results(tested: Figures, measure: Measure, rival: Figures) -> Range? {
  claim every found: Amount {
    is_in(found, result)
      == (tested.range(measure).has(found) and beats(tested.with_result(measure, found), rival))
  }

  range = tested.range(measure)
  if not beats(tested.with_result(measure, range.best), rival) { return none }

  // A result that ties on this measure only wins if another measure breaks the tie.
  edge = min(rival.range(measure).best, range.worst)
  edge_wins = beats(tested.with_result(measure, edge), rival)
  Range { best: range.best, worst: if edge_wins { edge } else { edge - smallest_step } }
}

pub fn losing_results(tested: Figures, measure: Measure, rival: Figures) -> Range? {
  claim every found: Amount {
    is_in(found, result)
      == (tested.range(measure).has(found) and beats(rival, tested.with_result(measure, found)))
  }

  range = tested.range(measure)
  if not beats(rival, tested.with_result(measure, range.worst)) { return none }
  edge = max(rival.range(measure).worst, range.best)
  edge_loses = beats(rival, tested.with_result(measure, edge))
  Range { best: if edge_loses { edge } else { edge + smallest_step }, worst: range.worst }
}

pub fn missing_results(range: Range, limit: Amount?) -> Range? {
  claim every found: Amount {
    is_in(found, result) == (range.has(found) and limit is some(most) and found > most)
  }

  allowed = try limit
  if range.worst <= allowed { return none }
  Range {
    best: if range.best > allowed { range.best } else { allowed + smallest_step },
    worst: range.worst,
  }
}
