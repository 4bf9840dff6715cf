// Where to spend the next test. This takes each value in a range to be as likely as any other, and
// a test to find one figure exactly.
import ./beating { beats }
import ./concept { Concept }
import ./contests { Contest }
import ./figures { Amount, Hundredths, Measure, Range }
import ./outcomes { losing_results, missing_results, winning_results }
import ./requirements { Requirements, is_allowed }

pub type Consequence = beats(Concept) | loses_to(Concept) | misses

pub data Outcome { results: Range, consequence: Consequence }

// A test that could be run. `contests` counts the open contests that this figure is part of.
pub data Trial { concept: Concept, measure: Measure, outcomes: List<Outcome>, contests: Int }

pub fn Trial.range(self) -> Range { @concept.figures().range(@measure) }

fn count_values(range: Range) -> Int { range.width() + 1 }

fn Trial.percent_of_values(self, count: Int) -> Int {
  claim if count >= 0 { is_rounded(result, 100 * count, @range().width() + 1) }

  all = count_values(@range())
  (count * 100 + all / 2) / all
}

// Whether this is the whole number that's nearest to the fraction.
spec fn is_rounded(number: Int, above: Int, below: Int) -> Bool {
  -below < 2 * (number * below - above) <= below
}

pub fn Trial.percent_chance(self, outcome: Outcome) -> Int {
  claim is_rounded(result, 100 * (outcome.results.width() + 1), @range().width() + 1)

  @percent_of_values(count_values(outcome.results))
}

// How many concepts the test would rule out on average, in hundredths.
pub fn Trial.payoff(self) -> Int {
  claim is_rounded(result, 100 * @outcomes.sum(it => it.results.width() + 1), @range().width() + 1)
  claim result >= 0 and if @outcomes.is_empty() { result == 0 }

  @percent_of_values(@outcomes.sum(it => count_values(it.results)))
}

// Lists the tests that bear on a contest or a requirement, best first. Where payoffs tie, as when
// no one result would rule anything out, the figure that's in more contests comes first.
pub fn rank_trials(
  running: [Concept],
  contests: [Contest],
  requirements: Requirements,
) -> List<Trial> {
  claim every it in result {
    running.has(it.concept)
      and is_worth_listing(it)
      and it == trial_of(it.concept, it.measure, running, contests, requirements)
  }

  claim every concept in running {
    every m: Measure {
      is_accounted_for(concept, m, result, running, contests, requirements)
    }
  }

  claim every later in 0..result.size {
    every earlier in 0..later { may_precede(result[earlier], result[later]) }
  }

  // The harm would be to spend a test where another would do more, whether or not that's listed.
  claim every concept in running {
    every m: Measure {
      if trial_of(concept, m, running, contests, requirements) returns other {
        if other.range().is_uncertain() { other.payoff() <= (result.first()?.payoff() else 0) }
      }
    }
  }

  var trials = List<Trial>()
  for at, concept in running {
    invariant every done in running[..at] {
      every m: Measure {
        is_accounted_for(done, m, trials, running, contests, requirements)
      }
    }

    for measure in Measure.all {
      if not concept.figures().range(measure).is_uncertain() { continue }
      trial = trial_of(concept, measure, running, contests, requirements)
      if trial.contests > 0 or not trial.outcomes.is_empty() { trials.push(trial) }
    }
  }

  ranked = trials.sorted_by(it => (-it.payoff(), -it.contests, Int(it.concept.estimate.stage)))
  prove every it in ranked { it.payoff() <= ranked[0].payoff() }

  ranked
}

spec fn is_worth_listing(trial: Trial) -> Bool {
  trial.range().is_uncertain() and (trial.contests > 0 or trial.outcomes.size > 0)
}

// The test of this figure is in the list, unless it couldn't tell anyone anything.
spec fn is_accounted_for(
  concept: Concept,
  measure: Measure,
  trials: [Trial],
  running: [Concept],
  contests: [Contest],
  requirements: Requirements,
) -> Bool {
  if not concept.figures().range(measure).is_uncertain() { return true }
  trial = trial_of(concept, measure, running, contests, requirements)
  trials.has(trial) or not is_worth_listing(trial)
}

spec fn may_precede(first: Trial, second: Trial) -> Bool {
  if first.payoff() != second.payoff() { return first.payoff() > second.payoff() }
  if first.contests != second.contests { return first.contests > second.contests }
  Int(first.concept.estimate.stage) <= Int(second.concept.estimate.stage)
}

fn trial_of(
  concept: Concept,
  measure: Measure,
  running: [Concept],
  contests: [Contest],
  requirements: Requirements,
) -> Trial {
  claim result.concept == concept and result.measure == measure
  claim result.contests == contests.count(
    it => (it.leader.id == concept.id or it.trailer.id == concept.id) and it.open.has(measure)
  )

  Trial {
    concept,
    measure,
    outcomes: outcomes_of(concept, measure, running, requirements),
    contests: contests.count(it => it.involves(concept.id) and it.open.has(measure)),
  }
}

// A payoff is the number of concepts that each possible result would rule out, averaged over them
// all.
pub proof fn payoff_is_the_average(
  concept: Concept,
  measure: Measure,
  running: [Concept],
  contests: [Contest],
  requirements: Requirements,
) {
  spec range = concept.figures().range(measure)
  spec supposing = Supposing { concept, measure, requirements }
  spec possible = range_list(range.best.units, range.worst.units + 1)
  spec total = possible.sum(units => supposing.ruled_out(amount_of(units), running))
  claim is_rounded(
    trial_of(concept, measure, running, contests, requirements).payoff(),
    100 * total,
    possible.size,
  )

  outcomes = trial_of(concept, measure, running, contests, requirements).outcomes
  prove every it in outcomes {
    it.results.width() + 1 == possible.sum(units => covers(it, units))
  } by {
    counts_each_value(it, range.best.units, range.worst.units + 1)
  }

  sum_by_rows_or_columns(
    outcomes,
    possible,
    (it, units) => covers(it, units),
    it => it.results.width() + 1,
    units => supposing.ruled_out(amount_of(units), running),
  )
}

spec fn amount_of(units: Int) -> Amount { Hundredths.units(units.clamp(0, 99_999_00)) }

spec fn covers(outcome: Outcome, units: Int) -> Int {
  if outcome.results.best.units <= units <= outcome.results.worst.units { 1 } else { 0 }
}

proof fn counts_each_value(outcome: Outcome, from: Int, to: Int) {
  require from <= outcome.results.best.units
  decreases to - from
  claim range_list(from, to).sum(units => covers(outcome, units))
    == max(min(to, outcome.results.worst.units + 1) - outcome.results.best.units, 0)

  if to > from { counts_each_value(outcome, from, to - 1) }
}

// A test of one figure. The claims judge its outcomes by supposing each result in turn.
spec data Supposing { concept: Concept, measure: Measure, requirements: Requirements }

spec fn Supposing.leads_to(self, found: Amount, consequence: Consequence) -> Bool {
  tested = @concept.figures().with_result(@measure, found)
  match consequence {
    :beats(rival) => rival.id != @concept.id and beats(tested, rival.figures())
    :loses_to(rival) => rival.id != @concept.id and beats(rival.figures(), tested)
    :misses => not is_allowed(found, @requirements.limit(@measure))
  }
}

spec fn Supposing.wins(self, found: Amount, rivals: [Concept]) -> Int {
  rivals.count(rival => @leads_to(found, :beats(rival)))
}

spec fn Supposing.goes_out(self, found: Amount, rivals: [Concept]) -> Bool {
  @leads_to(found, :misses) or rivals.any(rival => @leads_to(found, :loses_to(rival)))
}

// How many concepts that result would put out of the running, including the tested one.
spec fn Supposing.ruled_out(self, found: Amount, running: [Concept]) -> Int {
  @wins(found, running) + if @goes_out(found, running) { 1 } else { 0 }
}

fn outcomes_of(
  concept: Concept,
  measure: Measure,
  running: [Concept],
  requirements: Requirements,
) -> List<Outcome> {
  spec range = concept.figures().range(measure)
  spec supposing = Supposing { concept, measure, requirements }

  // Each threshold is exact.
  claim every it in result {
    every amount: Amount {
      it.results.has(amount) == (range.has(amount) and supposing.leads_to(amount, it.consequence))
    }
  }

  // The page says "or less" of a win, and "or more" of a way out.
  claim every it in result {
    match it.consequence {
      :beats(rival) => running.has(rival) and it.results.best == range.best
      :loses_to(rival) => running.has(rival) and it.results.worst == range.worst
      :misses => it.results.worst == range.worst
    }
  }

  // Whatever the result, one outcome covers it for each concept that it would rule out.
  claim every amount: Amount {
    if range.has(amount) {
      result.count(it => it.results.has(amount)) == supposing.ruled_out(amount, running)
    }
  }

  tested = concept.figures()
  var found = List<Outcome>(), exits = List<Outcome>()
  if missing_results(tested.range(measure), requirements.limit(measure)) is some(results) {
    exits.push(Outcome { results, consequence: :misses })
  }

  for at, rival in running {
    invariant every amount: Amount {
      if range.has(amount) {
        found.count(it => it.results.has(amount)) == supposing.wins(amount, running[..at])
      }
    }

    invariant every amount: Amount {
      if range.has(amount) {
        exits.any(it => it.results.has(amount)) == supposing.goes_out(amount, running[..at])
      }
    }

    invariant every it in exits {
      it.results.worst == range.worst and range.best <= it.results.best
    }

    if rival.id == concept.id { continue }
    if winning_results(tested, measure, rival.figures()) is some(results) {
      found.push(Outcome { results, consequence: :beats(rival) })
    }

    if losing_results(tested, measure, rival.figures()) is some(results) {
      exits.push(Outcome { results, consequence: :loses_to(rival) })
    }
  }

  // A concept can only go out once. Each way out runs to the top of its range, so the widest takes
  // in all the others.
  found.sort_by(win => -win.results.width())
  if exits.max_by(it => it.results.width()) is some(widest) { found.push(widest) }
  found
}
