// Which of the concepts in the running have earned one of the places.
import ../board { Board }
import ../concept { Concept }
import ../figures { Measure }
import ../requirements { Requirements, fit }
import ../standing { in_running, running_is_exact, standings }
import ./rates { CompleteRates, Places }
import ./totals { Excess, middle_total }

pub table Mark | label: Str {
  shortlisted  | "Shortlisted"
  undecided    | "Undecided"
  in_reserve   | "In reserve"
}

// What the concepts are judged by.
pub data Terms { requirements: Requirements, rates: CompleteRates, places: Places }

pub fn Terms.is_safe(self, concept: Concept) -> Bool {
  claim result == every m: Measure {
    fit(concept.figures().range(m), @requirements.limit(m)) == :meets
  }

  Measure.all.all(m => fit(concept.figures().range(m), @requirements.limit(m)) == :meets)
}

pub fn Terms.outranks(self, ours: Concept, theirs: Concept) -> Bool {
  totals.outranks(ours.figures(), theirs.figures(), @rates)
}

fn Terms.mark(self, concept: Concept, running: [Concept]) -> Mark {
  spec unpassed = running.count(it => it.id != concept.id and not @outranks(concept, it))
  spec safe_above = running.count(it => @is_safe(it) and @outranks(it, concept))
  claim (result == :shortlisted) == (@is_safe(concept) and unpassed <= @places - 1)
  claim if result != :shortlisted { (result == :in_reserve) == (safe_above >= @places) }

  if @is_safe(concept)
      and running.count(it => it.id != concept.id and not @outranks(concept, it)) < @places {
    return :shortlisted
  }

  ahead = running.count(it => @outranks(it, concept) and @is_safe(it))
  if ahead >= @places { :in_reserve } else { :undecided }
}

// `running` is in the list's order.
pub type Shortlist {
  pub readonly terms: Terms,
  pub readonly running: List<Concept>,
  pub readonly marks: Map<Int, Mark>,
}
  claim @running.all_distinct(it => it.id)
  claim every it in @running { @marks.get(it.id) == @terms.mark(it, @running) }
  claim every id, _ in @marks {
    any it in @running { it.id == id }
  }
  claim every later in 0..@running.size {
    every earlier in 0..later {
      may_precede(@running[earlier], @running[later], @terms.rates)
    }
  }

// Ids are given out in the order that concepts are added.
pub spec fn may_precede(first: Concept, second: Concept, rates: CompleteRates) -> Bool {
  (ours, theirs) = (middle_total(first.figures(), rates), middle_total(second.figures(), rates))
  ours < theirs or (ours == theirs and first.id <= second.id)
}

pub fn order_key(concept: Concept, rates: CompleteRates) -> (Int, Int) {
  (middle_total(concept.figures(), rates), concept.id)
}

pub fn Shortlist.of(board: Board) -> Shortlist? {
  claim (result is none) == (CompleteRates.of(board.rates) is none)
  claim if result is some(list) {
    is_permutation(list.running, in_running(standings(board)))
      and list.terms.requirements == board.requirements
      and list.terms.rates == CompleteRates.of(board.rates)
      and list.terms.places == board.places
  }

  proof running_is_exact(board)
  rates = try CompleteRates.of(board.rates)
  terms = Terms { requirements: board.requirements, rates, places: board.places }
  running = in_running(standings(board)).sorted_by(it => order_key(it, rates))
  Shortlist { terms, running, marks: Map.of(running, it => (it.id, terms.mark(it, running))) }
}

pub fn Shortlist.mark(self, concept: Concept) -> Mark? { @marks.get(concept.id) }

// How far each row after the first could be above it.
pub fn Shortlist.excesses(self) -> List<Excess> {
  claim result.size == max(@running.size - 1, 0)
  claim every at, it in result {
    it == totals.excess(@running[at + 1].figures(), @running[0].figures(), @terms.rates)
  }

  first = @running.first() else return []
  @running[1..].map(it => totals.excess(it.figures(), first.figures(), @terms.rates))
}
