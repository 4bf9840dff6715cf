// The shortlist's advice: which figure to test so as to settle it, or why there's none.
import ../concept { Concept }
import ../contests { could_beat }
import ../figures { Hundredths, Measure, Range }
import ../requirements { fit }
import ./doubts { is_close_rival, remedy }
import ./rates { CompleteRates }
import ./shortlist { Shortlist, may_precede, order_key }

pub data Candidate { concept: Concept, measure: Measure }

pub fn Candidate.range(self) -> Range { @concept.figures().range(@measure) }

// The range's width at the top of its rate, in hundredths of a cent.
fn Candidate.width(self, rates: CompleteRates) -> Int {
  claim if @measure == :cost { result == 100 * @range().width() }

  @range().width() * rates.range(@measure).worst.units
}

// The same width, rounded up to the cent.
pub fn Candidate.dollars(self, rates: CompleteRates) -> Hundredths {
  Hundredths.units(@width(rates).ceil_div(100))
}

// Results could have the rival beat the concept, which would take that off the list.
pub data Threat { concept: Concept, rival: Concept }

pub type Advice = test(Candidate) | may_change(Threat) | settled | beyond_tests

pub fn advise(list: Shortlist) -> Advice {
  spec is_decided = every it in list.running { list.mark(it) != :undecided }
  claim (result == :settled) == (is_decided and first_threat(list) is none)
  claim if result is :test(chosen) { candidates(list).has(chosen) }
  claim every other in candidates(list) {
    result is :test(chosen) and is_preferred(chosen, other, list.terms.rates)
  }

  claim if result is :may_change(threat) { first_threat(list) == threat }
  claim if result is :settled | :beyond_tests { leaves_nothing_to_test(list) }

  has_undecided = list.running.any(it => list.mark(it) == :undecided)
  if has_undecided and widest(candidates(list), list.terms.rates) is some(chosen) {
    return :test(chosen)
  }

  if first_threat(list) is some(threat) { return :may_change(threat) }
  if has_undecided { :beyond_tests } else { :settled }
}

// Of the concepts that aren't in reserve, none straddles a limit or could be beaten, and none
// that's undecided has a close rival that results could settle.
pub spec fn leaves_nothing_to_test(list: Shortlist) -> Bool {
  every it in list.running {
    if list.mark(it) != :in_reserve {
      (every m: Measure {
        fit(it.figures().range(m), list.terms.requirements.limit(m)) != :may_miss
      })
        and every rival in list.running {
          (rival.id == it.id or not could_beat(rival.figures(), it.figures()))
            and not is_open_to_results(it, rival, list)
        }
    }
  }
}

fn first_threat(list: Shortlist) -> Threat? {
  claim if result is some(first) {
    list.running.has(first.concept)
      and list.running.has(first.rival)
      and list.mark(first.concept) is some(:shortlisted | :undecided)
      and first.rival != first.concept
      and could_beat(first.rival.figures(), first.concept.figures())
  }

  claim every concept in list.running {
    every rival in list.running {
      if list.mark(concept) is some(:shortlisted | :undecided)
          and rival != concept
          and could_beat(rival.figures(), concept.figures()) {
        result is some(first)
          and may_precede(first.concept, concept, list.terms.rates)
          and (first.concept != concept or may_precede(first.rival, rival, list.terms.rates))
      }
    }
  }

  concept =
    try list.running.first_where(it => list.running.any(rival => threatens(rival, it, list)))
  Threat { concept, rival: try list.running.first_where(it => threatens(it, concept, list)) }
}

// A concept in reserve can be beaten without changing anyone's place.
fn threatens(rival: Concept, concept: Concept, list: Shortlist) -> Bool {
  list.mark(concept) != :in_reserve
    and rival.id != concept.id
    and could_beat(rival.figures(), concept.figures())
}

fn widest(all: [Candidate], rates: CompleteRates) -> Candidate? {
  claim if result is some(chosen) {
    all.has(chosen) and every other in all { is_preferred(chosen, other, rates) }
  } else {
    all.is_empty()
  }

  all.min_by(it => (-it.width(rates), order_key(it.concept, rates), Int(it.measure)))
}

fn candidates(list: Shortlist) -> List<Candidate> {
  claim every it in result { list.running.has(it.concept) and is_candidate(it, list) }
  claim every concept in list.running {
    every measure: Measure {
      if is_candidate(Candidate { concept, measure }, list) {
        result.has(Candidate { concept, measure })
      }
    }
  }

  list.running.flat_map(it => candidates_of(it, list))
}

spec fn is_candidate(it: Candidate, list: Shortlist) -> Bool {
  straddles = fit(it.range(), list.terms.requirements.limit(it.measure)) == :may_miss
  (list.mark(it.concept) == :undecided and straddles) or any other in list.running {
    is_open_to_results(it.concept, other, list) or is_open_to_results(other, it.concept, list)
  }
}

spec fn is_preferred(chosen: Candidate, other: Candidate, rates: CompleteRates) -> Bool {
  if chosen.width(rates) != other.width(rates) { return chosen.width(rates) > other.width(rates) }

  if chosen.concept != other.concept { return may_precede(chosen.concept, other.concept, rates) }

  Int(chosen.measure) <= Int(other.measure)
}

fn is_open_to_results(concept: Concept, rival: Concept, list: Shortlist) -> Bool {
  list.mark(concept) == :undecided
    and is_close_rival(rival, concept, list)
    and remedy(concept, rival, list.terms) == :results
}

fn candidates_of(concept: Concept, list: Shortlist) -> List<Candidate> {
  claim every it: Candidate {
    result.has(it) == (it.concept == concept and is_candidate(it, list))
  }

  is_in_open_pair = list.running.any(
    other => is_open_to_results(concept, other, list) or is_open_to_results(other, concept, list)
  )
  straddling = list.terms.requirements.measures_that(:may_miss, concept.figures())
  Measure.all
    .filter(m => is_in_open_pair or (list.mark(concept) == :undecided and straddling.has(m)))
    .map(measure => Candidate { concept, measure })
}
