// What Save and Delete do to the board.
part of draft

// Writes only the pieces that were edited, and adds the concept again if it has gone. Returns none
// if it saves nothing.
pub fn Draft.save_to(self, edit board: Board) -> ignorable Int? {
  claim no_rejection_outlives_a_revision((old board).concepts, board.concepts)
  claim if names.are_clear((old board).concepts) { names.are_clear(board.concepts) }
  claim (result is none) == (@fields.estimate() is none or @needs_agreement(old board))
  claim if result is none { identical(board, old board) }
  claim if result is some(id) {
    @fields.estimate() is some(typed)
      and board.concepts.get(id) is some(saved)
      and (@name_problem(old board) is not none or saved.name == @name_on(old board))
      and if @original is some(was) and @concept_on(old board) is some(now) {
        id == was.id
          and has_the_edits(saved.estimate, was.estimate, typed, now.estimate)
          and saved.note
            == if unicode.trim(@fields.note) == was.note {
              now.note[..]
            } else {
              unicode.trim(@fields.note)
            }
          and reopens_if_revised(old board, board, now, saved)
      } else {
        saved == Concept { id, name: saved.name, note: saved.note, estimate: typed }
          and saved.note == unicode.trim(@fields.note)
          and not (old board).concepts.has(id)
          and others_are_untouched(old board, board, id)
      }
  }

  // The harm would be to wipe out work that the person saving has never seen.
  claim if names.are_clear((old board).concepts)
      and @original is some(was)
      and @concept_on(old board) is some(now)
      and @agreement?.to_replace != now {
    board.concepts.get(now.id) is some(saved) and keeps_changes(saved, was, now)
  }

  // Or to pass a figure off as something that it isn't, such as a simulated one as measured.
  claim if result is some(id)
      and @fields.estimate() is some(typed)
      and @original is some(was)
      and @concept_on(old board) is some(now)
      and (@agreement?.to_replace != now or @agreement?.stage != @fields.stage) {
    board.concepts.get(id) is some(saved)
      and keeps_its_stage(saved.estimate, was.estimate, typed)
      and keeps_its_stage(saved.estimate, was.estimate, now.estimate)
  }

  typed = try @fields.estimate()
  if @needs_agreement(board) { return none }
  name = @name_on(board)
  versions = @versions_on(board) else return board.add(name, unicode.trim(@fields.note), typed)
  id = versions.now.id
  board.describe(id, name, versions.note(@fields.note).to_save())
  board.revise(id, versions.estimate_to_save(typed))
  id
}

fn Versions.estimate_to_save(self, typed: Estimate) -> Estimate {
  figures = Figures {
    temperature: @range(typed, :temperature).to_save(),
    noise: @range(typed, :noise).to_save(),
    weight: @range(typed, :weight).to_save(),
    cost: @range(typed, :cost).to_save(),
  }

  Estimate { stage: @stage(typed).to_save(), figures }
}

// Whatever has changed since the editor opened is still there.
spec fn keeps_changes(saved: Concept, was: Concept, now: Concept) -> Bool {
  (now.name == was.name or saved.name == now.name)
    and (now.note == was.note or saved.note == now.note)
    and (now.estimate.stage == was.estimate.stage or saved.estimate.stage == now.estimate.stage)
    and every m: Measure {
      latest = now.figures().range(m)
      latest == was.figures().range(m) or saved.figures().range(m) == latest
    }
}

// If a tab has entered a new range, the saved stage is the one that it had.
spec fn keeps_its_stage(saved: Estimate, was: Estimate, entered: Estimate) -> Bool {
  entered.figures == was.figures or saved.stage == entered.stage
}

// Each range that was typed over is saved as it was typed, and the rest keep their latest values.
// Any edit to the estimate saves the stage that the editor shows.
spec fn has_the_edits(saved: Estimate, was: Estimate, typed: Estimate, now: Estimate) -> Bool {
  saved.stage == (if typed == was { now } else { typed }).stage and every m: Measure {
    is_edited = typed.figures.range(m) != was.figures.range(m)
    saved.figures.range(m) == (if is_edited { typed } else { now }).figures.range(m)
  }
}

// A new estimate reopens all that was dropped for the concept, and a new name or note reopens
// nothing.
spec fn reopens_if_revised(before: Board, after: Board, now: Concept, saved: Concept) -> Bool {
  if saved.estimate == now.estimate {
    saved.status == now.status
      and saved.earlier == now.earlier
      and others_are_untouched(before, after, now.id)
  } else {
    saved.status == :in_play
      and saved.earlier == now.earlier + [now.estimate]
      and are_reopened(before, after, saved)
  }
}

pub fn Draft.delete_from(self, edit board: Board) {
  claim if @concept_on(old board) is some(concept) {
    not board.concepts.has(concept.id) and are_reopened(old board, board, concept)
  } else {
    identical(board, old board)
  }

  if @concept_on(board) is some(concept) { board.delete(concept.id) }
}
