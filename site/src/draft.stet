// What has been typed in the editor, and what saving it would do.
import unicode
import ./rules/board { Board }
import ./rules/concept { Concept, Estimate, Stage }
import ./rules/figures { Figures, Measure, Range, read_amount }
import ./rules/names
import ./rules/standing { Standing, standings }
import ./words

pub data TypedRange { best: Text = "", worst: Text = "" }

pub fn TypedRange.range(self) -> Range? {
  (best, worst) = (try read_amount(@best), try read_amount(@worst))
  if best <= worst { Range { best, worst } } else { none }
}

pub fn TypedRange.problem(self) -> Text? {
  if @range() is not none { return none }
  if @best.is_blank() or @worst.is_blank() {
    return "Give a best and a worst case. They can be the same."
  }

  if read_amount(@best) is none or read_amount(@worst) is none {
    return "Each must be {words.amount_rule}."
  }

  "Lower is better, so the best case can't be above the worst."
}

// `original` is the concept as it was when the editor opened. There's a range for each measure.
pub data Draft {
  original: Concept? = none,
  name: Text = "",
  note: Text = "",
  stage: Stage = :sketched,
  ranges: List<TypedRange> = Measure.all.map(_ => TypedRange {}),
}

pub fn Draft.for_concept(concept: Concept) -> Draft {
  ranges = Measure.all.map(measure => {
    range = concept.figures().range(measure)
    TypedRange {
      best: words.number(measure, range.best),
      worst: words.number(measure, range.worst),
    }
  })

  Draft {
    original: concept,
    name: concept.name,
    note: concept.note,
    stage: concept.estimate.stage,
    ranges,
  }
}

pub fn Draft.has_typing(self) -> Bool {
  untouched = @original.map(Draft.for_concept) else Draft {}
  self != Draft { ..untouched, stage: @stage }
}

pub fn Draft.estimate(self) -> Estimate? {
  [temperature, noise, weight, cost] = @ranges.filter_map(typed => typed.range()) else return none
  Estimate { stage: @stage, figures: Figures { temperature, noise, weight, cost } }
}

pub fn Draft.name_problem(self, board: Board) -> Text? {
  (name, own_id) = (@name_on(board), @concept_on(board)?.id)
  if names.is_blank(name) { return "Give the concept a name." }
  if names.is_free(name, board.concepts, own_id) { none } else { "Another concept has that name." }
}

// Another tab may have changed the concept since the editor opened. So this only writes the parts
// that were edited, and adds the concept again if it has gone.
pub fn Draft.save_to(self, edit board: Board) {
  estimate = @estimate() else return
  (name, note) = (@name_on(board), unicode.trim(@note))
  if @original is some(was) and @concept_on(board) is some(now) {
    board.describe(now.id, name, merge(was.note, "{note}", now.note))
    board.revise(now.id, merge_estimates(was.estimate, estimate, now.estimate))
  } else {
    board.add(name, note, estimate)
  }
}

pub fn Draft.delete_from(self, edit board: Board) {
  if @concept_on(board) is some(concept) { board.delete(concept.id) }
}

// The concept that's being edited, as it is now. If the whole board has been replaced, its id may
// belong to a different one.
pub fn Draft.concept_on(self, board: Board) -> Concept? {
  was = try @original
  now = try board.concepts.get(was.id)
  is_same = now.name == was.name or now.estimate == was.estimate or now.earlier.has(was.estimate)
  if is_same { now } else { none }
}

fn Draft.name_on(self, board: Board) -> Text {
  typed: Text = unicode.trim(@name)
  if @original is some(was) and @concept_on(board) is some(now) {
    merge(was.name, typed, now.name)
  } else {
    typed
  }
}

fn merge<T: Equal + Copy>(was: T, typed: T, now: T) -> T {
  if typed == was { now } else { typed }
}

fn merge_estimates(was: Estimate, typed: Estimate, now: Estimate) -> Estimate {
  figures = Figures {
    temperature: merge(was.figures.temperature, typed.figures.temperature, now.figures.temperature),
    noise: merge(was.figures.noise, typed.figures.noise, now.figures.noise),
    weight: merge(was.figures.weight, typed.figures.weight, now.figures.weight),
    cost: merge(was.figures.cost, typed.figures.cost, now.figures.cost),
  }

  Estimate { stage: merge(was.stage, typed.stage, now.stage), figures }
}

pub data Effect { standing: Standing, is_reopened: Bool }

// Lists the concepts that saving would give a new verdict.
pub fn Draft.effects(self, board: Board) -> List<Effect> {
  before = Map.of(standings(board), it => (it.concept.id, it.verdict()))
  var after = copy board
  @save_to(edit after)
  standings(after).filter_map(now => {
    was = before.get(now.concept.id)
    if was == now.verdict() { none } else { Effect { standing: now, is_reopened: was == :dropped } }
  })
}
