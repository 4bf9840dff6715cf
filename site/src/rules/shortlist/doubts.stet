// Why a concept is undecided.
import ../concept { Concept }
import ../figures { Figures, Measure }
import ../requirements { fit }
import ./shortlist { Shortlist, Terms }
import ./totals { best_case_is_best, most_excess, outranks }

// What it would take for either of two close rivals to outrank the other.
pub type Remedy = results | narrower_rates | none_for_a_tie

pub fn remedy(first: Concept, second: Concept, terms: Terms) -> Remedy {
  (ours, theirs, rates) = (first.figures(), second.figures(), terms.rates)
  if outranks(ours.at_best(), theirs.at_worst(), rates)
      or outranks(theirs.at_best(), ours.at_worst(), rates) {
    return :results
  }

  is_tie = most_excess(ours, theirs, rates) == 0 and most_excess(theirs, ours, rates) == 0
  if is_tie { :none_for_a_tie } else { :narrower_rates }
}

// The harm would be to give up on tests that could settle a pair, or to ask for ones that can't.
pub proof fn remedy_is_right(
  first: Concept,
  second: Concept,
  terms: Terms,
  a: Figures,
  b: Figures,
) {
  require a.is_within(first.figures()) and b.is_within(second.figures())

  spec ours = first.figures()
  spec theirs = second.figures()
  spec found = remedy(first, second, terms)
  claim if outranks(a, b, terms.rates) or outranks(b, a, terms.rates) { found == :results }
  claim if found == :results {
    outranks(ours.at_best(), theirs.at_worst(), terms.rates)
      or outranks(theirs.at_best(), ours.at_worst(), terms.rates)
  }

  // Either side could be the one to win, so the argument runs both ways.
  best_case_is_best(ours, theirs, terms.rates, a, b)
  best_case_is_best(theirs, ours, terms.rates, b, a)
}

pub fn is_close_rival(rival: Concept, of: Concept, list: Shortlist) -> Bool {
  rival.id != of.id
    and list.mark(rival) != :in_reserve
    and not list.terms.outranks(rival, of)
    and not list.terms.outranks(of, rival)
}

pub data CloseRival { concept: Concept, remedy: Remedy }

pub data Doubts { may_miss: List<Measure>, unsafe_above: List<Concept>, rivals: List<CloseRival> }

pub fn doubts_about(concept: Concept, list: Shortlist) -> Doubts? {
  claim (result is not none) == (list.mark(concept) == :undecided)
  claim if result is some(doubts) {
    every m: Measure {
      doubts.may_miss.has(m)
        == (fit(concept.figures().range(m), list.terms.requirements.limit(m)) == :may_miss)
    }
  }

  claim if result is some(doubts) {
    every it: Concept {
      doubts.unsafe_above.has(it)
        == (list.running.has(it)
          and list.terms.outranks(it, concept)
          and not list.terms.is_safe(it))
    }
  }

  claim if result is some(doubts) {
    every it: CloseRival {
      doubts.rivals.has(it)
        == (list.running.has(it.concept)
          and it.concept.id != concept.id
          and list.mark(it.concept) != :in_reserve
          and not (list.terms.outranks(it.concept, concept)
            or list.terms.outranks(concept, it.concept))
          and it.remedy == remedy(concept, it.concept, list.terms))
    }
  }

  if list.mark(concept) != :undecided { return none }
  terms = list.terms
  rivals = list.running.filter(it => is_close_rival(it, concept, list))
  Doubts {
    may_miss: terms.requirements.measures_that(:may_miss, concept.figures()),
    unsafe_above: list.running.filter(it => terms.outranks(it, concept) and not terms.is_safe(it)),
    rivals: rivals.map(it => CloseRival { concept: it, remedy: remedy(concept, it, terms) }),
  }
}
