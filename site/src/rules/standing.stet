// What the page says of each concept. None of it is stored, so none of it can go stale.
import ./beating { beats }
import ./board { Board }
import ./concept { Concept }
import ./figures { Measure }
import ./requirements { fit }

pub table Verdict | label: Str             | is_in_running: Bool {
  ready           | "Ready to prototype"   | true
  contender       | "In the running"       | true
  beaten          | "Beaten"               | false
  misses          | "Misses a requirement" | false
  dropped         | "Dropped"              | false
}

pub data Standing {
  concept: Concept,
  beaten_by: Concept?,
  missed: List<Measure>,
  at_risk: List<Measure>,
}

pub fn Standing.verdict(self) -> Verdict {
  if @concept.is_dropped() { return :dropped }
  if not @missed.is_empty() { return :misses }
  if @beaten_by is not none { return :beaten }
  if @concept.estimate.stage == :measured and @at_risk.is_empty() { :ready } else { :contender }
}

pub fn standings(board: Board) -> List<Standing> {
  board.in_order().map(concept => standing_of(concept, board))
}

pub fn standing_of(concept: Concept, board: Board) -> Standing {
  spec is_beaten = any rival in board.concepts.values() {
    beats(rival.figures(), concept.figures())
  }

  spec misses_one = any m: Measure {
    fit(concept.figures().range(m), board.requirements.limit(m)) == :misses
  }

  spec meets_all = every m: Measure {
    fit(concept.figures().range(m), board.requirements.limit(m)) == :meets
  }

  claim (result.beaten_by is not none) == is_beaten
  claim if result.beaten_by is some(rival) { beats(rival.figures(), concept.figures()) }
  claim if result.verdict() == :beaten { is_beaten }
  claim (result.verdict() == :misses) == (misses_one and not concept.is_dropped())
  claim (result.verdict() == :dropped) == concept.is_dropped()
  claim result.verdict().is_in_running == not (is_beaten or misses_one or concept.is_dropped())
  claim (result.verdict() == :ready)
    == (result.verdict().is_in_running and meets_all and concept.estimate.stage == :measured)

  rivals = board.concepts.values().filter(rival => beats(rival.figures(), concept.figures()))
  Standing {
    concept,
    beaten_by: rivals.min_by(total_worst),
    missed: board.requirements.measures_that(:misses, concept.figures()),
    at_risk: board.requirements.measures_that(:may_miss, concept.figures()),
  }
}

// This adds up unlike units, so it's only good for choosing which rival to name. A winner's total
// is always lower than its loser's, so the rival with the lowest is unbeaten itself.
fn total_worst(concept: Concept) -> Int {
  Measure.all.sum(measure => concept.figures().range(measure).worst.units)
}
