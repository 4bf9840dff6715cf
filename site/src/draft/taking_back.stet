// Taking back the last revision of the concept that's being edited.
part of draft

pub fn Draft.has_revision(self) -> Bool { @original is some(was) and not was.earlier.is_empty() }

// What can stop a revision from being taken back.
pub type Obstacle = removed | revised_elsewhere | unsaved_edits

// Another tab's change comes first, since undoing the edits wouldn't get past it.
pub fn Draft.obstacle(self, board: Board) -> Obstacle? {
  claim (result == :removed) == (@concept_on(board) is none)
  claim if @original is some(was) and @concept_on(board) is some(now) {
    (result == :revised_elsewhere) == (not have_same_estimates(now, was))
      and (result is none) == (have_same_estimates(now, was) and @fields.show(was))
  }

  Versions { was, now } = @versions_on(board) else return :removed
  if now.estimate != was.estimate or now.earlier != was.earlier { return :revised_elsewhere }
  if @has_edits() { :unsaved_edits } else { none }
}

// `reopened` counts the concepts that were dropped for this one, and no longer are.
pub data TakenBack { name: Text, reopened: Int }

// Returns none if it takes nothing back.
pub fn Draft.take_back_from(self, edit board: Board) -> ignorable TakenBack? {
  claim (result is not none)
    == (@original is some(was) and was.earlier.size > 0 and @obstacle(old board) is none)
  claim if result is some(done) {
    @concept_on(old board) is some(now)
      and is_taken_back(old board, board, now)
      and done.name == now.name
  } else {
    identical(board, old board)
  }

  // The harm would be to lose a result that the person has never seen, or any other work.
  claim every id, was in (old board).concepts {
    board.concepts.get(id) is some(now)
      and (now.name, now.note) == (was.name, was.note)
      and (have_same_estimates(now, was)
        or (@original is some(seen) and seen.id == id and have_same_estimates(seen, was)))
  }

  claim board.requirements == (old board).requirements
    and board.rates == (old board).rates
    and board.places == (old board).places
  claim no_rejection_outlives_a_revision((old board).concepts, board.concepts)

  if not @has_revision() or @obstacle(board) is not none { return none }
  now = try @concept_on(board)
  dropped = count_dropped_for(board, now.id)
  board.take_back(now.id)
  TakenBack { name: now.name, reopened: dropped - count_dropped_for(board, now.id) }
}

fn count_dropped_for(board: Board, rival: Int) -> Int {
  board.concepts.count((_, concept) => concept.status == :dropped(rival))
}

spec fn have_same_estimates(first: Concept, second: Concept) -> Bool {
  first.estimate == second.estimate and first.earlier == second.earlier
}

// A revision is saved on `before`, and taken back from `later`, which may differ in any other way.
pub proof fn taking_back_restores(draft: Draft, before: Board, later: Board, id: Int) {
  require before.concepts.get(id) is some(was)
    and draft.concept_on(before) == was
    and draft.if_saved_to(before).concepts.get(id) is some(revised)
    and revised.estimate != was.estimate
    and later.concepts.get(id) is some(now)
    and have_same_estimates(now, revised)
  claim after_taking_back(later, id) is some(after)
    and after.concepts.get(id) is some(restored)
    and have_same_estimates(restored, before.concepts[id])
}

// Only claims call this. It edits a board, so it can't be a spec function.
fn after_taking_back(board: Board, id: Int) -> Board? {
  var after = copy board
  Draft.for_concept(try board.concepts.get(id)).take_back_from(edit after)
  after
}
