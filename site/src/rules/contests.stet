// What's still undecided between two concepts that are both in the running.
import ./beating { beats }
import ./concept { Concept }
import ./figures { Figures, Measure }

// Whether any results inside the two concepts' ranges would have the rival win.
pub fn could_beat(rival: Figures, concept: Figures) -> Bool {
  beats(rival.at_best(), concept.at_worst())
}

// The harm would be to call a pair a trade-off, when more testing could still pick a winner.
pub proof fn trade_off_is_final(
  rival: Figures,
  concept: Figures,
  real_rival: Figures,
  real_concept: Figures,
) {
  require real_rival.is_within(rival) and real_concept.is_within(concept)
  claim if not could_beat(rival, concept) { not beats(real_rival, real_concept) }
}

// Lists the measures that have to be narrowed before the rival can win. If the ranges only touch
// on every measure, a narrower one anywhere would break the tie.
pub fn open_measures(rival: Figures, concept: Figures) -> List<Measure> {
  spec is_open = could_beat(rival, concept) and not beats(rival, concept)
  claim if is_open { not result.is_empty() }
  claim if is_open {
    every m in result {
      rival.range(m).is_uncertain() or concept.range(m).is_uncertain()
    }
  }

  claim every m: Measure {
    result.has(m) or rival.range(m).worst <= concept.range(m).best
  }

  overlapping = Measure.all.filter(m => rival.range(m).worst > concept.range(m).best)
  if not overlapping.is_empty() { return overlapping }
  Measure.all.filter(m => rival.range(m).best < concept.range(m).worst)
}

pub fn sure_advantages(of: Figures, over: Figures) -> List<Measure> {
  Measure.all.filter(m => of.range(m).worst < over.range(m).best)
}

// How much of the two ranges' width would have to go for the rival to be clear, in thousandths.
fn doubt(rival: Figures, concept: Figures, measure: Measure) -> Int {
  (ours, theirs) = (rival.range(measure), concept.range(measure))
  shortfall = ours.worst.units - theirs.best.units
  if shortfall <= 0 {
    0
  } else {
    shortfall * 1000 / max(ours.width() + theirs.width(), shortfall)
  }
}

// The leader could yet beat the trailer. The key figure is on the measure that's most in doubt,
// and belongs to the concept whose range is wider there.
pub data Contest {
  leader: Concept,
  trailer: Concept,
  is_two_way: Bool,
  open: List<Measure>,
  key_measure: Measure,
  total_doubt: Int,
}

pub fn Contest.key_concept(self) -> Concept {
  (ours, theirs) = (@leader.figures().range(@key_measure), @trailer.figures().range(@key_measure))
  if ours.width() > theirs.width() { @leader } else { @trailer }
}

pub fn Contest.involves(self, id: Int) -> Bool { @leader.id == id or @trailer.id == id }

fn contest_led_by(leader: Concept, trailer: Concept) -> Contest? {
  claim if could_beat(leader.figures(), trailer.figures()) {
    result is not none
  } else {
    result is none
  }

  claim if result is some(contest) and not beats(leader.figures(), trailer.figures()) {
    contest.key_concept().figures().range(contest.key_measure).is_uncertain()
  }

  (ours, theirs) = (leader.figures(), trailer.figures())
  if not could_beat(ours, theirs) { return none }
  open = open_measures(ours, theirs)
  key_measure = try open.max_by(measure => doubt(ours, theirs, measure))
  total_doubt = open.sum(measure => doubt(ours, theirs, measure))
  Contest { leader, trailer, is_two_way: could_beat(theirs, ours), open, key_measure, total_doubt }
}

// Neither concept in a trade-off can beat the other, however the tests come out.
pub data Pairings { contests: List<Contest> = [], trade_offs: List<(Concept, Concept)> = [] }

// Puts each pair of concepts in one list or the other. The contest that's nearest its end is first.
pub fn pair_up(running: [Concept]) -> Pairings {
  var pairings = Pairings {}
  for at, first in running {
    for second in running[at + 1..] {
      either_way = [contest_led_by(first, second), contest_led_by(second, first)]
      match either_way.filter_map(it => it).min_by(it => it.total_doubt) {
        some(contest) => pairings.contests.push(contest)
        none => pairings.trade_offs.push((first, second))
      }
    }
  }

  pairings.contests.sort_by(contest => contest.total_doubt)
  pairings
}
