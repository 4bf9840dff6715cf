// What has been typed in the editor. Each thing that can be done with it is a part, in draft/.
import unicode
import ./rules/board {
  Board, are_reopened, is_taken_back, no_rejection_outlives_a_revision, others_are_untouched,
}
import ./rules/concept { Concept, Estimate, Stage }
import ./rules/figures { Figures, Measure, Range }
import ./rules/names
import ./rules/shortlist/shortlist { Mark, Shortlist }
import ./rules/standing { Standing, Verdict, standing_of, standings }
import ./typed_range { TypedRange, read_range }

part draft/versions, draft/clashes, draft/agreeing, draft/saving, draft/taking_back, draft/preview

// What's in the editor's fields. There's a range for each measure.
pub data Fields {
  name: Text = "",
  note: Text = "",
  stage: Stage = :sketched,
  ranges: List<TypedRange> = Measure.all.map(_ => TypedRange {}),
}

fn Fields.of(concept: Concept) -> Fields {
  ranges = Measure.all.map(measure => TypedRange.of(measure, concept.figures().range(measure)))
  Fields { name: concept.name, note: concept.note, stage: concept.estimate.stage, ranges }
}

pub fn Fields.estimate(self) -> Estimate? {
  claim (result is not none)
    == (@ranges.size == 4 and @ranges.all(it => read_range(it.best, it.worst) is not none))
  claim if result is some(estimate) {
    estimate.stage == @stage and every m: Measure {
      typed = @ranges[Int(m)]
      read_range(typed.best, typed.worst) == estimate.figures.range(m)
    }
  }

  [temperature, noise, weight, cost] = @ranges else return none
  figures = Figures {
    temperature: try temperature.range(),
    noise: try noise.range(),
    weight: try weight.range(),
    cost: try cost.range(),
  }

  Estimate { stage: @stage, figures }
}

// `original` is the concept as it was when the editor opened, and is none for a new one.
pub type Draft { pub readonly original: Concept?, pub fields: Fields, agreement: Agreement? = none }

pub fn Draft.blank() -> Draft { Draft { original: none, fields: Fields {} } }

pub fn Draft.for_concept(concept: Concept) -> Draft {
  Draft { original: concept, fields: Fields.of(concept) }
}

pub fn Draft.has_edits(self) -> Bool {
  // The harm would be to close the editor without asking, when any field isn't as it opened.
  claim result == not if @original is some(was) { @fields.show(was) } else { @fields.are_blank() }

  @fields != (@original.map(Fields.of) else Fields {})
}

// Each field is just as the editor writes it for this concept.
spec fn Fields.show(self, concept: Concept) -> Bool {
  @name == concept.name
    and @note == concept.note
    and @stage == concept.estimate.stage
    and @ranges == Measure.all.map(m => TypedRange.of(m, concept.figures().range(m)))
}

spec fn Fields.are_blank(self) -> Bool {
  @name == ""
    and @note == ""
    and @stage == :sketched
    and @ranges == Measure.all.map(_ => TypedRange {})
}

pub fn Draft.name_problem(self, board: Board) -> Text? {
  claim (result is none) == names.is_own(@name_on(board), board.concepts, @concept_on(board)?.id)

  (name, own_id) = (@name_on(board), @concept_on(board)?.id)
  if names.is_blank(name) { return "Give the concept a name." }
  if names.is_free(name, board.concepts, own_id) { none } else { "Another concept has that name." }
}

// The name that Save would ask for.
fn Draft.name_on(self, board: Board) -> Text {
  claim if @original?.name == unicode.trim(@fields.name) and @concept_on(board) is some(latest) {
    result == latest.name
  } else {
    result == unicode.trim(@fields.name)
  }

  versions = @versions_on(board) else return unicode.trim(@fields.name)
  versions.name(@fields.name).to_save()
}
