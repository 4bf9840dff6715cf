// What's still open between two concepts that are both in the running.
import ./beating { beats }
import ./concept { Concept }
import ./figures { Figures, Measure }

// Whether any results inside the two concepts' ranges would have the rival win.
pub fn could_beat(rival: Figures, concept: Figures) -> Bool {
  beats(rival.at_best(), concept.at_worst())
}

// The harm would be to call a pair a trade-off, when more testing could still pick a winner.
pub proof fn trade_off_is_final(
  rival: Figures,
  concept: Figures,
  real_rival: Figures,
  real_concept: Figures,
) {
  require real_rival.is_within(rival) and real_concept.is_within(concept)
  claim if not could_beat(rival, concept) { not beats(real_rival, real_concept) }
}

// Nor is a contest ever kept open in vain: there are results that would end it.
pub proof fn contest_can_be_won(rival: Figures, concept: Figures) {
  claim rival.at_best().is_within(rival) and concept.at_worst().is_within(concept)
  claim could_beat(rival, concept) == beats(rival.at_best(), concept.at_worst())
}

// Lists the measures that have to be narrowed before the rival can win. If the ranges only touch
// on every measure, a narrower one anywhere would break the tie.
pub fn open_measures(rival: Figures, concept: Figures) -> List<Measure> {
  spec is_open = could_beat(rival, concept) and not beats(rival, concept)
  claim if is_open { not result.is_empty() }
  claim if is_open {
    every m in result {
      rival.range(m).is_uncertain() or concept.range(m).is_uncertain()
    }
  }

  claim every m: Measure {
    result.has(m) or rival.range(m).worst <= concept.range(m).best
  }

  spec overlaps = any m: Measure { rival.range(m).worst > concept.range(m).best }
  claim if overlaps {
    every m in result { rival.range(m).worst > concept.range(m).best }
  }

  overlapping = Measure.all.filter(m => rival.range(m).worst > concept.range(m).best)
  if not overlapping.is_empty() { return overlapping }
  Measure.all.filter(m => rival.range(m).best < concept.range(m).worst)
}

pub fn sure_advantages(of: Figures, over: Figures) -> List<Measure> {
  claim every m: Measure { result.has(m) == (of.range(m).worst < over.range(m).best) }

  // The page says that one side of a trade-off ties on every measure if it has no advantage.
  claim if result.is_empty() and not could_beat(of, over) and not could_beat(over, of) {
    of == over
  }

  Measure.all.filter(m => of.range(m).worst < over.range(m).best)
}

// How much of the two ranges' width would have to go for the rival to be clear, in thousandths.
fn doubt(rival: Figures, concept: Figures, measure: Measure) -> Int {
  spec overlap = max(rival.range(measure).worst.units - concept.range(measure).best.units, 0)
  spec widths = rival.range(measure).width() + concept.range(measure).width()
  claim if could_beat(rival, concept) { result == 1000 * overlap / max(widths, 1) }

  (ours, theirs) = (rival.range(measure), concept.range(measure))
  shortfall = ours.worst.units - theirs.best.units
  if shortfall <= 0 {
    0
  } else {
    shortfall * 1000 / max(ours.width() + theirs.width(), shortfall)
  }
}

// The leader could yet beat the trailer. The key figure is on the measure that's most in doubt,
// and belongs to the concept whose range is wider there.
pub type Contest {
  pub readonly leader: Concept,
  pub readonly trailer: Concept,
  pub readonly is_two_way: Bool,
  pub readonly open: List<Measure>,
  pub readonly key_measure: Measure,
  pub readonly total_doubt: Int,
}
  claim could_beat(@leader.figures(), @trailer.figures())
  claim @is_two_way == could_beat(@trailer.figures(), @leader.figures())
  claim @open == open_measures(@leader.figures(), @trailer.figures()) and @open.has(@key_measure)
  claim @total_doubt == doubt_in_all(@leader.figures(), @trailer.figures())
  claim every m in @open {
    doubt(@leader.figures(), @trailer.figures(), m)
      <= doubt(@leader.figures(), @trailer.figures(), @key_measure)
  }

spec fn doubt_in_all(rival: Figures, concept: Figures) -> Int {
  open_measures(rival, concept).sum(m => doubt(rival, concept, m))
}

pub fn Contest.key_concept(self) -> Concept {
  spec key_range = result.figures().range(@key_measure)
  claim result == @leader or result == @trailer
  claim every side in [@leader, @trailer] {
    side.figures().range(@key_measure).width() <= key_range.width()
  }

  claim if not beats(@leader.figures(), @trailer.figures()) { key_range.is_uncertain() }

  (ours, theirs) = (@leader.figures().range(@key_measure), @trailer.figures().range(@key_measure))
  if ours.width() > theirs.width() { @leader } else { @trailer }
}

pub fn Contest.involves(self, id: Int) -> Bool { @leader.id == id or @trailer.id == id }

fn contest_led_by(leader: Concept, trailer: Concept) -> Contest? {
  claim if could_beat(leader.figures(), trailer.figures()) {
    result is some(contest) and contest.leader == leader and contest.trailer == trailer
  } else {
    result is none
  }

  claim if result is some(contest) and not beats(leader.figures(), trailer.figures()) {
    contest.key_concept().figures().range(contest.key_measure).is_uncertain()
  }

  (ours, theirs) = (leader.figures(), trailer.figures())
  if not could_beat(ours, theirs) { return none }
  open = open_measures(ours, theirs)
  key_measure = try open.max_by(measure => doubt(ours, theirs, measure))
  total_doubt = open.sum(measure => doubt(ours, theirs, measure))
  Contest { leader, trailer, is_two_way: could_beat(theirs, ours), open, key_measure, total_doubt }
}

// Neither concept in a trade-off can beat the other, however the tests come out.
pub data Pairings { contests: List<Contest> = [], trade_offs: List<(Concept, Concept)> = [] }

spec fn is_contest(a: Concept, b: Concept) -> Bool {
  could_beat(a.figures(), b.figures()) or could_beat(b.figures(), a.figures())
}

spec fn is_pair(pair: (Concept, Concept), a: Concept, b: Concept) -> Bool {
  pair == (a, b) or pair == (b, a)
}

// If either could win, the one that's nearer to winning leads.
fn contest_between(first: Concept, second: Concept) -> Contest? {
  claim (result is not none) == is_contest(first, second)
  claim if result is some(contest) { is_pair((contest.leader, contest.trailer), first, second) }
  claim if result is some(contest) and contest.is_two_way {
    contest.total_doubt <= doubt_in_all(contest.trailer.figures(), contest.leader.figures())
  }

  either_way = [contest_led_by(first, second), contest_led_by(second, first)]
  either_way.filter_map(it => it).min_by(it => it.total_doubt)
}

// The pair is listed once, either way round. It's a contest if either could win, or else a
// trade-off.
spec fn Pairings.lists_once(self, a: Concept, b: Concept) -> Bool {
  @times_listed(a, b) == if is_contest(a, b) { (1, 0) } else { (0, 1) }
}

spec fn Pairings.times_listed(self, a: Concept, b: Concept) -> (Int, Int) {
  as_contest = @contests.count(it => is_pair((it.leader, it.trailer), a, b))
  (as_contest, @trade_offs.count(it => is_pair(it, a, b)))
}

// Puts each pair of concepts in one list or the other. The contest that's nearest its end is first.
pub fn pair_up(running: [Concept]) -> Pairings {
  claim if running.all_distinct(it => it.id) {
    every j in 0..running.size {
      every i in 0..j { result.lists_once(running[i], running[j]) }
    }
  }

  // Nothing else is listed.
  claim 2 * result.size() == running.size * (running.size - 1)
  claim every it in result.contests { running.has(it.leader) and running.has(it.trailer) }
  claim every at in 1..result.contests.size {
    result.contests[at - 1].total_doubt <= result.contests[at].total_doubt
  }

  var pairings = Pairings {}
  for at, first in running {
    invariant pairings.has_reached(running, at, at + 1)

    for later in at + 1..running.size {
      invariant pairings.has_reached(running, at, later)

      second = running[later]
      match contest_between(first, second) {
        some(contest) => pairings.contests.push(contest)
        none => pairings.trade_offs.push((first, second))
      }
    }
  }

  pairings.contests.sort_by(contest => contest.total_doubt)
  pairings
}

spec fn Pairings.size(self) -> Int { @contests.size + @trade_offs.size }

// The pairs that come before these two positions are listed, and no others.
spec fn Pairings.has_reached(self, running: [Concept], at: Int, later: Int) -> Bool {
  2 * @size() == at * (2 * running.size - at - 1) + 2 * (later - at - 1)
    and if running.all_distinct(it => it.id) {
      every j in 0..running.size {
        every i in 0..j {
          if i < at or (i == at and j < later) {
            @lists_once(running[i], running[j])
          } else {
            @times_listed(running[i], running[j]) == (0, 0)
          }
        }
      }
    }
}
