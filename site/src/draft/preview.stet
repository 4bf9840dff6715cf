// The verdicts and shortlist marks that Save would change.
part of draft

fn Draft.if_saved_to(self, board: Board) -> Board {
  var after = copy board
  @agreeing(board).save_to(edit after)
  after
}

pub data Effect { standing: Standing, is_reopened: Bool }

// Lists the concepts that saving would give a new verdict.
pub fn Draft.effects(self, board: Board) -> List<Effect> {
  changed_verdicts(board, @if_saved_to(board))
}

fn changed_verdicts(before: Board, after: Board) -> List<Effect> {
  claim every it in result {
    was = verdict_on(before, it.standing.concept.id)
    standings(after).has(it.standing)
      and was != it.standing.verdict()
      and it.is_reopened == (was == :dropped)
  }

  claim every now in standings(after) {
    verdict_on(before, now.concept.id) == now.verdict() or any it in result { it.standing == now }
  }

  verdicts = Map.of(standings(before), it => (it.concept.id, it.verdict()))
  prove every id: Int { verdicts.get(id) == verdict_on(before, id) }
  standings(after).filter_map(now => {
    was = verdicts.get(now.concept.id)
    if was == now.verdict() { none } else { Effect { standing: now, is_reopened: was == :dropped } }
  })
}

spec fn verdict_on(board: Board, id: Int) -> Verdict? {
  board.concepts.get(id).map(concept => standing_of(concept, board).verdict())
}

// `mark` is none if the concept would lose the one that it has.
pub data NewMark { concept: Concept, mark: Mark? }

pub fn Draft.new_marks(self, board: Board) -> List<NewMark> {
  changed_marks(board, @if_saved_to(board))
}

fn changed_marks(before: Board, after: Board) -> List<NewMark> {
  claim every it in result {
    after.concepts.get(it.concept.id) == it.concept
      and it.mark == mark_on(after, it.concept)
      and it.mark != mark_on(before, it.concept)
  }

  claim every _, concept in after.concepts {
    mark_on(before, concept) == mark_on(after, concept)
      or any it in result { it.concept == concept }
  }

  (was, now) = (Shortlist.of(before), Shortlist.of(after))
  changed = after.in_order().filter(concept => was?.mark(concept) != now?.mark(concept))
  changed.map(concept => NewMark { concept, mark: now?.mark(concept) })
}

spec fn mark_on(board: Board, concept: Concept) -> Mark? { Shortlist.of(board)?.mark(concept) }
