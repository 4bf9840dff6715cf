// Once testing is said to be over, no results change who is shortlisted or undecided.
import ../beating { no_result_overturns }
import ../board { Board }
import ../concept { Concept }
import ../contests { trade_off_is_final }
import ../figures { Measure }
import ../requirements { fit }
import ../standing { running_is_exact, standing_of }
import ./advice { advise, leaves_nothing_to_test }
import ./doubts { remedy_is_right }
import ./marks_are_sound { marks_never_clash }
import ./shortlist { Shortlist }
import ./totals { middle_total, outranking_is_transitive, outranking_keeps_order, outranking_lasts }

// The harm would be to stop testing while a result could still change what gets built.
pub proof fn no_result_changes_it(
  board: Board,
  later: Board,
  list: Shortlist,
  next: Shortlist,
  id: Int,
) {
  require Shortlist.of(board) == list and advise(list) is :settled | :beyond_tests
  require has_only_narrowed(board, later) and Shortlist.of(later) == next
  claim (list.marks.get(id) == :shortlisted) == (next.marks.get(id) == :shortlisted)
  claim (list.marks.get(id) == :undecided) == (next.marks.get(id) == :undecided)

  list_follows(board, later, list, next)
  marks_stay(list, next, id)
}

// The later board has the same concepts and settings, and each range is within what it was.
spec fn has_only_narrowed(board: Board, later: Board) -> Bool {
  later.requirements == board.requirements
    and later.rates == board.rates
    and later.places == board.places
    and (every id, was in board.concepts {
      later.concepts.get(id) is some(now) and now.figures().is_within(was.figures())
    })
    and every id, _ in later.concepts { board.concepts.has(id) }
}

// A concept is kept if it's shortlisted or undecided.
spec fn is_kept(concept: Concept, list: Shortlist) -> Bool { list.mark(concept) != :in_reserve }

spec fn is_over(list: Shortlist) -> Bool {
  leaves_nothing_to_test(list) and every it in list.running {
    if is_kept(it, list) { list.terms.is_safe(it) }
  }
}

// Each concept of the later list is a narrower one of the first, and none that was kept has left.
spec fn follows(later: Shortlist, list: Shortlist) -> Bool {
  later.terms == list.terms
    and (every now in later.running {
      any was in list.running { is_narrowed(now, was) }
    })
    and every was in list.running {
      if is_kept(was, list) {
        any now in later.running { is_narrowed(now, was) }
      }
    }
}

spec fn is_narrowed(now: Concept, was: Concept) -> Bool {
  now.id == was.id and now.figures().is_within(was.figures())
}

// Whatever is in reserve is there on account of concepts that aren't.
proof fn reserve_rests_on_the_kept(list: Shortlist, concept: Concept) {
  require list.running.has(concept) and list.mark(concept) == :in_reserve
  claim list.running.count(it => is_kept(it, list) and list.terms.outranks(it, concept))
    >= list.terms.places

  // Of it and the others in reserve that outrank it, take the one with the lowest total.
  rates = list.terms.rates
  above = list.running.filter(
    it => not is_kept(it, list) and (it == concept or list.terms.outranks(it, concept))
  )
  if above.min_by(it => middle_total(it.figures(), rates)) is some(top) {
    prove every it in list.running {
      if list.terms.outranks(it, top) { is_kept(it, list) and list.terms.outranks(it, concept) }
    } by {
      outranking_is_transitive(it.figures(), top.figures(), concept.figures(), rates)
      outranking_keeps_order(it.figures(), top.figures(), rates)
    }

    marks_never_clash(list, top)
  }
}

proof fn fits_by_id(few: [Concept], many: [Concept]) {
  require few.all_distinct(it => it.id)
  require every it in few {
    any other in many { other.id == it.id }
  }

  claim few.size <= many.size

  pigeonhole(few, it => it.id, many.map(it => it.id))
}

proof fn shortlisted_stays(list: Shortlist, later: Shortlist, was: Concept, now: Concept) {
  require is_over(list) and follows(later, list)
  require list.running.has(was) and later.running.has(now) and is_narrowed(now, was)
  require list.mark(was) == :shortlisted
  claim later.mark(now) == :shortlisted

  terms = list.terms
  prove every a in list.running {
    every b in later.running {
      if is_narrowed(b, a) and terms.outranks(was, a) { terms.outranks(now, b) }
    }
  } by {
    outranking_lasts(was.figures(), a.figures(), terms.rates, now.figures(), b.figures())
  }

  fits_by_id(
    later.running.filter(it => it.id != now.id and not terms.outranks(now, it)),
    list.running.filter(it => it.id != was.id and not terms.outranks(was, it)),
  )
}

proof fn reserve_stays(list: Shortlist, later: Shortlist, was: Concept, now: Concept) {
  require is_over(list) and follows(later, list)
  require list.running.has(was) and later.running.has(now) and is_narrowed(now, was)
  require list.mark(was) == :in_reserve
  claim later.mark(now) == :in_reserve

  terms = list.terms
  prove every a in list.running {
    every b in later.running {
      if is_narrowed(b, a) and is_kept(a, list) and terms.outranks(a, was) {
        terms.is_safe(b) and terms.outranks(b, now)
      }
    }
  } by {
    outranking_lasts(a.figures(), was.figures(), terms.rates, b.figures(), now.figures())
  }

  reserve_rests_on_the_kept(list, was)
  fits_by_id(
    list.running.filter(it => is_kept(it, list) and terms.outranks(it, was)),
    later.running.filter(it => terms.is_safe(it) and terms.outranks(it, now)),
  )
  marks_never_clash(later, now)
}

proof fn undecided_stays(list: Shortlist, later: Shortlist, was: Concept, now: Concept) {
  require is_over(list) and follows(later, list)
  require list.running.has(was) and later.running.has(now) and is_narrowed(now, was)
  require list.mark(was) == :undecided
  claim later.mark(now) == :undecided

  stays_unshortlisted(list, later, was, now)
  stays_out_of_reserve(list, later, was, now)
}

// Results change nothing between an undecided concept and another that's kept.
proof fn pairs_stay(list: Shortlist, later: Shortlist, was: Concept, now: Concept) {
  require is_over(list) and list.running.has(was) and is_narrowed(now, was)
  require list.mark(was) == :undecided
  claim every a in list.running {
    every b in later.running {
      if is_narrowed(b, a) and is_kept(a, list) and a.id != was.id {
        list.terms.outranks(now, b) == list.terms.outranks(was, a)
          and list.terms.outranks(b, now) == list.terms.outranks(a, was)
      }
    }
  }

  rates = list.terms.rates
  prove every a in list.running {
    every b in later.running {
      if is_narrowed(b, a) and is_kept(a, list) and a.id != was.id {
        list.terms.outranks(now, b) == list.terms.outranks(was, a)
          and list.terms.outranks(b, now) == list.terms.outranks(a, was)
      }
    }
  } by {
    remedy_is_right(was, a, list.terms, now.figures(), b.figures())
    outranking_lasts(was.figures(), a.figures(), rates, now.figures(), b.figures())
    outranking_lasts(a.figures(), was.figures(), rates, b.figures(), now.figures())
    outranking_keeps_order(now.figures(), b.figures(), rates)
    outranking_keeps_order(b.figures(), now.figures(), rates)
  }
}

proof fn stays_unshortlisted(list: Shortlist, later: Shortlist, was: Concept, now: Concept) {
  require is_over(list) and follows(later, list)
  require list.running.has(was) and later.running.has(now) and is_narrowed(now, was)
  require list.mark(was) == :undecided
  claim later.mark(now) != :shortlisted

  terms = list.terms
  unpassed =
    list.running.filter(it => is_kept(it, list) and it.id != was.id and not terms.outranks(was, it))

  // If it doesn't outrank one that's in reserve, it outranks none of those that put that there.
  if list.running.first_where(it => not is_kept(it, list) and not terms.outranks(was, it))
      is some(reserve) {
    reserve_rests_on_the_kept(list, reserve)
    prove every it in list.running {
      if terms.outranks(it, reserve) { it.id != was.id and not terms.outranks(was, it) }
    } by {
      outranking_is_transitive(was.figures(), it.figures(), reserve.figures(), terms.rates)
    }
  } else {
    prove list.running.count(it => it.id != was.id and not terms.outranks(was, it)) >= terms.places
    prove every it in list.running { is_kept(it, list) or terms.outranks(was, it) }
  }

  prove list.running.count(
    it => is_kept(it, list) and it.id != was.id and not terms.outranks(was, it)
  ) >= terms.places
  pairs_stay(list, later, was, now)
  fits_by_id(unpassed, later.running.filter(it => it.id != now.id and not terms.outranks(now, it)))
}

proof fn stays_out_of_reserve(list: Shortlist, later: Shortlist, was: Concept, now: Concept) {
  require is_over(list) and follows(later, list)
  require list.running.has(was) and later.running.has(now) and is_narrowed(now, was)
  require list.mark(was) == :undecided
  claim later.mark(now) != :in_reserve

  terms = list.terms
  if later.mark(now) == :in_reserve {
    // Those that would put it there are kept in the later list, and so were kept in the first.
    reserve_rests_on_the_kept(later, now)
    prove every a in list.running {
      every b in later.running {
        if is_narrowed(b, a) and not is_kept(a, list) { not is_kept(b, later) }
      }
    } by {
      reserve_stays(list, later, a, b)
    }

    pairs_stay(list, later, was, now)
    fits_by_id(
      later.running.filter(it => is_kept(it, later) and terms.outranks(it, now)),
      list.running.filter(it => terms.is_safe(it) and terms.outranks(it, was)),
    )
  }
}

proof fn lists_the_running(board: Board, list: Shortlist) {
  require Shortlist.of(board) == list
  claim every it in list.running { board.concepts.get(it.id) == it }
  claim every _, it in board.concepts {
    list.running.has(it) == standing_of(it, board).verdict().is_in_running
  }

  running_is_exact(board)
}

// A concept that's beaten, or misses a requirement, can't be brought back by a result.
proof fn none_comes_back(board: Board, later: Board, was: Concept, now: Concept) {
  require has_only_narrowed(board, later)
  require board.concepts.get(was.id) == was and later.concepts.get(was.id) == now
  claim if standing_of(now, later).verdict().is_in_running {
    standing_of(was, board).verdict().is_in_running
  }

  if standing_of(was, board).beaten_by is some(rival) {
    no_result_overturns(
      rival.figures(),
      was.figures(),
      later.concepts[rival.id].figures(),
      now.figures(),
    )
  }
}

// If a safe concept came to be beaten, its rival would be one that's in the running and could have.
proof fn kept_stays_in(board: Board, later: Board, list: Shortlist, was: Concept, now: Concept) {
  require Shortlist.of(board) == list and is_over(list) and has_only_narrowed(board, later)
  require list.running.has(was) and is_kept(was, list) and later.concepts.get(was.id) == now
  claim standing_of(now, later).verdict().is_in_running

  lists_the_running(board, list)
  prove now.figures().is_within(was.figures())
  prove every m: Measure {
    fit(now.figures().range(m), later.requirements.limit(m)) == :meets
  }

  if standing_of(now, later).beaten_by is some(winner) {
    rival = board.concepts[winner.id]
    none_comes_back(board, later, rival, winner)
    trade_off_is_final(rival.figures(), was.figures(), winner.figures(), now.figures())
    prove list.running.has(rival) and rival.id != was.id
  }
}

proof fn list_follows(board: Board, later: Board, list: Shortlist, next: Shortlist) {
  require Shortlist.of(board) == list and Shortlist.of(later) == next
  require is_over(list) and has_only_narrowed(board, later)
  claim follows(next, list)

  lists_the_running(board, list)
  lists_the_running(later, next)
  prove every now in next.running {
    board.concepts.get(now.id) is some(was) and list.running.has(was) and is_narrowed(now, was)
  } by {
    none_comes_back(board, later, board.concepts[now.id], now)
  }

  prove every was in list.running {
    if is_kept(was, list) {
      later.concepts.get(was.id) is some(now) and next.running.has(now) and is_narrowed(now, was)
    }
  } by {
    if is_kept(was, list) {
      kept_stays_in(board, later, list, was, later.concepts[was.id])
    }
  }
}

// Each concept that's still in the running has the mark that it had.
proof fn marks_stay(list: Shortlist, later: Shortlist, id: Int) {
  require is_over(list) and follows(later, list)
  claim (list.marks.get(id) == :shortlisted) == (later.marks.get(id) == :shortlisted)
  claim (list.marks.get(id) == :undecided) == (later.marks.get(id) == :undecided)

  if list.running.first_where(it => it.id == id) is some(was)
      and later.running.first_where(it => it.id == id) is some(now) {
    if list.mark(was) == :shortlisted { shortlisted_stays(list, later, was, now) }
    if list.mark(was) == :undecided { undecided_stays(list, later, was, now) }
    if list.mark(was) == :in_reserve { reserve_stays(list, later, was, now) }
  }
}
