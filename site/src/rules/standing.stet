// What the page says of each concept. None of it is stored, so none of it can go stale.
import ./beating { beats }
import ./board { Board }
import ./concept { Concept }
import ./figures { Measure, Range }
import ./requirements { fit }
import ./shortlist/rates { Places, Rate }

pub table Verdict | label: Str             | is_in_running: Bool {
  ready           | "Ready to prototype"   | true
  contender       | "In the running"       | true
  beaten          | "Beaten"               | false
  misses          | "Misses a requirement" | false
  dropped         | "Dropped"              | false
}

pub data Standing {
  concept: Concept,
  beaten_by: Concept?,
  missed: List<Measure>,
  at_risk: List<Measure>,
}

pub fn Standing.verdict(self) -> Verdict {
  if @concept.is_dropped() { return :dropped }
  if not @missed.is_empty() { return :misses }
  if @beaten_by is not none { return :beaten }
  if @concept.estimate.stage == :measured and @at_risk.is_empty() { :ready } else { :contender }
}

pub fn standings(board: Board) -> List<Standing> {
  // Each concept is listed once, with its own standing.
  claim is_permutation(result.map(it => it.concept), board.concepts.values())
  claim every standing in result { standing == standing_of(standing.concept, board) }
  claim result.map(it => it.concept) == board.in_order()
  claim every standing in result { board.concepts.get(standing.concept.id) == standing.concept }
  claim every _, concept in board.concepts { result.has(standing_of(concept, board)) }
  claim result.all_distinct(it => it.concept.id)

  board.in_order().map(concept => standing_of(concept, board))
}

pub fn in_running(all: [Standing]) -> List<Concept> {
  claim every concept in result {
    any it in all { it.concept == concept and it.verdict().is_in_running }
  }

  claim every it in all {
    if it.verdict().is_in_running { result.has(it.concept) }
  }

  all.filter(it => it.verdict().is_in_running).map(it => it.concept)
}

// The contests and the advice are worked out from this list.
pub proof fn running_is_exact(board: Board) {
  spec running = in_running(standings(board))
  claim every concept in running { board.concepts.get(concept.id) == concept }
  claim every _, concept in board.concepts {
    running.has(concept) == standing_of(concept, board).verdict().is_in_running
  }

  claim running.all_distinct(concept => concept.id)
}

// The harm would be to rule out everything while some idea could still work. However many have been
// dropped, a concept that might meet the requirements is in the running, or else what beats it is.
pub proof fn hope_is_never_lost(board: Board, id: Int) {
  claim if board.concepts.get(id) is some(concept)
      and standing_of(concept, board).missed.is_empty() {
    standing_of(standing_of(concept, board).beaten_by else concept, board).verdict().is_in_running
  }
}

pub fn standing_of(concept: Concept, board: Board) -> Standing {
  spec is_beaten = has_a_better(concept, board)
  spec misses_one = any m: Measure {
    fit(concept.figures().range(m), board.requirements.limit(m)) == :misses
  }

  spec meets_all = every m: Measure {
    fit(concept.figures().range(m), board.requirements.limit(m)) == :meets
  }

  claim result.concept == concept
  claim every m: Measure {
    result.missed.has(m)
        == (fit(concept.figures().range(m), board.requirements.limit(m)) == :misses)
      and result.at_risk.has(m)
        == (fit(concept.figures().range(m), board.requirements.limit(m)) == :may_miss)
  }

  claim (result.beaten_by is not none) == is_beaten
  claim if result.beaten_by is some(rival) {
    board.concepts.get(rival.id) == rival and beats(rival.figures(), concept.figures())
  }

  // This is the rival that the page offers to drop the concept for.
  claim if result.beaten_by is some(rival) {
    not has_a_better(rival, board) and not rival.is_dropped()
  }

  claim (result.verdict() == :beaten) == (is_beaten and not misses_one and not concept.is_dropped())
  claim (result.verdict() == :misses) == (misses_one and not concept.is_dropped())
  claim (result.verdict() == :dropped) == (concept.status is :dropped(_))
  claim result.verdict().is_in_running == not (is_beaten or misses_one or concept.is_dropped())
  claim (result.verdict() == :ready)
    == (result.verdict().is_in_running and meets_all and concept.estimate.stage == :measured)

  // A winner's total is lower than its loser's, so the rival with the lowest is unbeaten itself.
  prove every a in board.concepts.values() {
    every b in board.concepts.values() {
      if beats(a.figures(), b.figures()) { total_worst(a) < total_worst(b) }
    }
  }

  rivals = board.concepts.values().filter(rival => beats(rival.figures(), concept.figures()))
  Standing {
    concept,
    beaten_by: rivals.min_by(total_worst),
    missed: board.requirements.measures_that(:misses, concept.figures()),
    at_risk: board.requirements.measures_that(:may_miss, concept.figures()),
  }
}

spec fn has_a_better(concept: Concept, board: Board) -> Bool {
  any rival in board.concepts.values() { beats(rival.figures(), concept.figures()) }
}

// This adds up unlike units, so it's only good for choosing which rival to name.
fn total_worst(concept: Concept) -> Int {
  Measure.all.sum(measure => concept.figures().range(measure).worst.units)
}

// The shortlist's settings change no verdict. Contests and the best next test are worked out from
// the standings and the requirements alone.
pub proof fn settings_change_no_verdict(board: Board, rate: Rate, range: Range?, places: Places) {
  spec changed = with_settings(board, rate, range, places)
  claim changed.concepts == board.concepts and changed.requirements == board.requirements
  claim standings(changed) == standings(board)
}

spec fn with_settings(board: Board, rate: Rate, range: Range?, places: Places) -> Board {
  var changed = board
  changed.set_rate(rate, range)
  changed.set_places(places)
  changed
}
