// Where to spend the next test. This takes each value in a range to be as likely as any other, and
// a test to find one figure exactly.
import ./concept { Concept }
import ./contests { Contest }
import ./figures { Measure, Range }
import ./outcomes { losing_results, missing_results, winning_results }
import ./requirements { Requirements }

pub type Consequence = beats(Concept) | loses_to(Concept) | misses

pub data Outcome { results: Range, consequence: Consequence }

// A test that could be run. `contests` counts the open contests that this figure is part of.
pub data Trial { concept: Concept, measure: Measure, outcomes: List<Outcome>, contests: Int }

pub fn Trial.range(self) -> Range { @concept.figures().range(@measure) }

fn count_values(range: Range) -> Int { range.width() + 1 }

fn Trial.percent_of_values(self, count: Int) -> Int {
  all = count_values(@range())
  (count * 100 + all / 2) / all
}

pub fn Trial.percent_chance(self, outcome: Outcome) -> Int {
  @percent_of_values(count_values(outcome.results))
}

// How many concepts the test would rule out on average, in hundredths.
pub fn Trial.payoff(self) -> Int {
  @percent_of_values(@outcomes.sum(it => count_values(it.results)))
}

// Lists the tests that bear on a contest or a requirement, best first. Where payoffs tie, as when
// no one result would rule anything out, the figure that's in more contests comes first.
pub fn rank_trials(
  running: [Concept],
  contests: [Contest],
  requirements: Requirements,
) -> List<Trial> {
  var trials = List<Trial>()
  for concept in running {
    for measure in Measure.all {
      if not concept.figures().range(measure).is_uncertain() { continue }
      trial = Trial {
        concept,
        measure,
        outcomes: outcomes_of(concept, measure, running, requirements),
        contests: contests.count(it => it.involves(concept.id) and it.open.has(measure)),
      }

      if trial.contests > 0 or not trial.outcomes.is_empty() { trials.push(trial) }
    }
  }

  trials.sorted_by(it => (-it.payoff(), -it.contests, Int(it.concept.estimate.stage)))
}

fn outcomes_of(
  concept: Concept,
  measure: Measure,
  running: [Concept],
  requirements: Requirements,
) -> List<Outcome> {
  tested = concept.figures()
  var found = List<Outcome>(), exits = List<Outcome>()
  if missing_results(tested.range(measure), requirements.limit(measure)) is some(results) {
    exits.push(Outcome { results, consequence: :misses })
  }

  for rival in running {
    if rival.id == concept.id { continue }
    if winning_results(tested, measure, rival.figures()) is some(results) {
      found.push(Outcome { results, consequence: :beats(rival) })
    }

    if losing_results(tested, measure, rival.figures()) is some(results) {
      exits.push(Outcome { results, consequence: :loses_to(rival) })
    }
  }

  // A concept can only go out once. Each way out runs to the top of its range, so the widest takes
  // in all the others.
  found.sort_by(win => -win.results.width())
  if exits.max_by(it => it.results.width()) is some(widest) { found.push(widest) }
  found
}
