// Another tab may have changed the concept since the editor opened. This finds the concept as it is
// now, and compares each piece of it with what's been typed.
part of draft

// The concept that's being edited, as it is now. If the whole board has been replaced, its id may
// belong to a different one, so it's known by its first estimate too, which nothing changes.
pub fn Draft.concept_on(self, board: Board) -> Concept? {
  claim if result is some(found) {
    @original?.id == found.id and board.concepts.get(found.id) == found
  }

  claim if @original is some(opened) and board.concepts.get(opened.id) is some(there) {
    (result is not none) == (there.first_estimate() == opened.first_estimate())
  }

  was = try @original
  now = try board.concepts.get(was.id)
  if now.first_estimate() == was.first_estimate() { now } else { none }
}

// The concept as it was when the editor opened, and as it is now.
data Versions { was: Concept, now: Concept }

// Returns none if the concept is new, or has been removed.
fn Draft.versions_on(self, board: Board) -> Versions? {
  Versions { was: try @original, now: try @concept_on(board) }
}

// A name, a note, a stage or a range, and which of the two sides have changed it.
data Piece<T> { typed: T, latest: T, is_edited_here: Bool, is_changed_elsewhere: Bool }

fn compare<T: Equal + Copy>(was: T, typed: T, now: T) -> Piece<T> {
  Piece { typed, latest: now, is_edited_here: typed != was, is_changed_elsewhere: now != was }
}

fn Piece.to_save<T: Copy>(self) -> T {
  if @is_edited_here { @typed } else { @latest }
}

fn Piece.has_clash<T: Equal>(self) -> Bool {
  @is_edited_here and @is_changed_elsewhere and @typed != @latest
}

fn Versions.name(self, typed: Str) -> Piece<Text> {
  compare<Text>(@was.name, unicode.trim(typed), @now.name)
}

fn Versions.note(self, typed: Str) -> Piece<Text> {
  compare<Text>(@was.note, unicode.trim(typed), @now.note)
}

fn Versions.range(self, typed: Estimate, measure: Measure) -> Piece<Range> {
  compare(
    @was.figures().range(measure),
    typed.figures.range(measure),
    @now.figures().range(measure),
  )
}

// A stage covers all four ranges, so a side that changes any of the estimate stands by its stage.
fn Versions.stage(self, typed: Estimate) -> Piece<Stage> {
  Piece {
    typed: typed.stage,
    latest: @now.estimate.stage,
    is_edited_here: typed != @was.estimate,
    is_changed_elsewhere: @now.estimate != @was.estimate,
  }
}
