// The shortlist's marks hold true, whatever the figures and rates turn out to be.
import ../concept { Concept }
import ../requirements { Requirements, is_allowed }
import ./shortlist { Shortlist }
import ./totals { TrueFigures, TrueRates, excess_is_bounded, middle_total, outranking_keeps_order }

// One way that everything could turn out. `figures` is keyed by the concepts' ids.
pub spec data Truth { figures: Map<Int, TrueFigures>, rates: TrueRates }

spec fn Truth.is_possible(self, list: Shortlist) -> Bool {
  @rates.is_within(list.terms.rates) and every it in list.running {
    @figures.has(it.id) and @figures[it.id].is_within(it.figures())
  }
}

spec fn Truth.total(self, concept: Concept) -> Int {
  @figures.get(concept.id)?.total(@rates) else 0
}

spec fn Truth.meets(self, concept: Concept, limits: Requirements) -> Bool {
  @figures.get(concept.id) is some(real)
    and is_allowed(real.temperature, limits.temperature)
    and is_allowed(real.noise, limits.noise)
    and is_allowed(real.weight, limits.weight)
    and is_allowed(real.cost, limits.cost)
}

// Even if every tie goes against it, fewer than N others come before a shortlisted concept.
pub proof fn shortlisted_is_among_the_best(list: Shortlist, concept: Concept, truth: Truth) {
  require list.running.has(concept)
    and list.mark(concept) == :shortlisted
    and truth.is_possible(list)
  claim truth.meets(concept, list.terms.requirements)
  claim list.running.count(it => it.id != concept.id and truth.total(it) <= truth.total(concept))
    < list.terms.places

  marks_are_borne_out(list, concept, truth)
}

pub proof fn reserve_is_behind_enough(list: Shortlist, concept: Concept, truth: Truth) {
  require list.running.has(concept)
    and list.mark(concept) == :in_reserve
    and truth.is_possible(list)
  claim list.running.count(
    it => truth.meets(it, list.terms.requirements) and truth.total(it) < truth.total(concept)
  ) >= list.terms.places

  marks_are_borne_out(list, concept, truth)
}

proof fn marks_are_borne_out(list: Shortlist, concept: Concept, truth: Truth) {
  require list.running.has(concept) and truth.is_possible(list)
  claim every it in list.running {
    (if list.terms.is_safe(it) { truth.meets(it, list.terms.requirements) })
      and (if list.terms.outranks(it, concept) { truth.total(it) < truth.total(concept) })
      and (if list.terms.outranks(concept, it) { truth.total(concept) < truth.total(it) })
  }

  prove every it in list.running {
    (if list.terms.outranks(it, concept) { truth.total(it) < truth.total(concept) })
      and (if list.terms.outranks(concept, it) { truth.total(concept) < truth.total(it) })
  } by {
    (a, b) = (truth.figures[it.id], truth.figures[concept.id])
    excess_is_bounded(it.figures(), concept.figures(), list.terms.rates, a, b, truth.rates)
    excess_is_bounded(concept.figures(), it.figures(), list.terms.rates, b, a, truth.rates)
  }
}

pub proof fn places_are_never_overfilled(list: Shortlist) {
  claim list.running.count(it => list.mark(it) == :shortlisted) <= list.terms.places

  // The last of the shortlisted outranks none of the others.
  chosen = list.running.filter(it => list.mark(it) == :shortlisted)
  if chosen.max_by(it => middle_total(it.figures(), list.terms.rates)) is some(last) {
    prove every it in list.running {
      if list.mark(it) == :shortlisted { not list.terms.outranks(last, it) }
    } by {
      outranking_keeps_order(last.figures(), it.figures(), list.terms.rates)
    }

    prove list.running.count(it => it.id == last.id) <= 1
    prove list.running.count(it => list.mark(it) == :shortlisted)
      <= list.running.count(it => it.id == last.id)
        + list.running.count(it => it.id != last.id and not list.terms.outranks(last, it))
  }
}

// No concept earns both marks, so it doesn't matter which is looked for first.
pub proof fn marks_never_clash(list: Shortlist, concept: Concept) {
  require list.running.has(concept)
  claim (list.mark(concept) == :in_reserve)
    == (list.running.count(it => list.terms.is_safe(it) and list.terms.outranks(it, concept))
      >= list.terms.places)

  prove every it in list.running {
    if list.terms.outranks(it, concept) {
      it.id != concept.id and not list.terms.outranks(concept, it)
    }
  } by {
    // If each outranked the other, each would come before the other in the list.
    outranking_keeps_order(it.figures(), concept.figures(), list.terms.rates)
    outranking_keeps_order(concept.figures(), it.figures(), list.terms.rates)
  }
}
