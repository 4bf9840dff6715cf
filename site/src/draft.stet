// What has been typed in the editor, and what saving it would do.
import unicode
import ./rules/board {
  Board, are_reopened, is_taken_back, no_rejection_outlives_a_revision, others_are_untouched,
}
import ./rules/concept { Concept, Estimate, Stage }
import ./rules/figures { Figures, Measure, Range, read_amount }
import ./rules/names
import ./rules/shortlist { Mark, Shortlist }
import ./rules/standing { Standing, Verdict, standing_of, standings }
import ./words

pub data TypedRange { best: Text = "", worst: Text = "" }

pub fn TypedRange.of(measure: Measure, range: Range) -> TypedRange {
  TypedRange { best: words.number(measure, range.best), worst: words.number(measure, range.worst) }
}

pub fn TypedRange.range(self) -> Range? {
  claim if read_amount(@best) is some(low) and read_amount(@worst) is some(high) and low <= high {
    result is some(range) and range.best == low and range.worst == high
  } else {
    result is none
  }

  (best, worst) = (try read_amount(@best), try read_amount(@worst))
  if best <= worst { Range { best, worst } } else { none }
}

pub fn TypedRange.problem(self) -> Text? {
  @explain(
    "Give a best and a worst case. They can be the same.",
    "Lower is better, so the best case can't be above the worst.",
  )
}

// A rate is checked as a figure is, except that leaving both ends blank clears it.
pub fn TypedRange.rate_problem(self) -> Text? {
  claim (result is none) == (@range() is not none or (@best.is_blank() and @worst.is_blank()))

  if @best.is_blank() and @worst.is_blank() { return none }
  @explain(
    "Give a low and a high end, which can be the same, or clear both.",
    "The low end can't be above the high end.",
  )
}

fn TypedRange.explain(self, if_blank: Text, if_reversed: Text) -> Text? {
  if @range() is not none { return none }
  if @best.is_blank() or @worst.is_blank() { return if_blank }
  if read_amount(@best) is none or read_amount(@worst) is none {
    return "Each must be {words.amount_rule}."
  }

  if_reversed
}

// `original` is the concept as it was when the editor opened. There's a range for each measure.
// `may_replace` is another tab's version of it, which the person has seen and agreed to save over.
// If the stages clashed when they agreed, `agreed_stage` is the one that the editor showed.
pub data Draft {
  original: Concept? = none,
  may_replace: Concept? = none,
  agreed_stage: Stage? = none,
  name: Text = "",
  note: Text = "",
  stage: Stage = :sketched,
  ranges: List<TypedRange> = Measure.all.map(_ => TypedRange {}),
}

pub fn Draft.for_concept(concept: Concept) -> Draft {
  ranges = Measure.all.map(measure => TypedRange.of(measure, concept.figures().range(measure)))
  Draft {
    original: concept,
    name: concept.name,
    note: concept.note,
    stage: concept.estimate.stage,
    ranges,
  }
}

pub fn Draft.has_edits(self) -> Bool {
  // The harm would be to close the editor without asking, when any field isn't as it opened.
  claim result == not if @original is some(was) { @shows(was) } else { @is_blank() }

  untouched = @original.map(Draft.for_concept) else Draft {}
  self != Draft { ..untouched, may_replace: @may_replace, agreed_stage: @agreed_stage }
}

pub fn Draft.estimate(self) -> Estimate? {
  claim (result is not none)
    == (@ranges.size == 4 and @ranges.all(typed => typed.range() is not none))
  claim if result is some(estimate) {
    estimate.stage == @stage
      and every m: Measure { @ranges[Int(m)].range() == estimate.figures.range(m) }
  }

  [temperature, noise, weight, cost] = @ranges else return none
  figures = Figures {
    temperature: try temperature.range(),
    noise: try noise.range(),
    weight: try weight.range(),
    cost: try cost.range(),
  }

  Estimate { stage: @stage, figures }
}

pub fn Draft.name_problem(self, board: Board) -> Text? {
  claim (result is none) == names.is_own(@name_on(board), board.concepts, @concept_on(board)?.id)

  (name, own_id) = (@name_on(board), @concept_on(board)?.id)
  if names.is_blank(name) { return "Give the concept a name." }
  if names.is_free(name, board.concepts, own_id) { none } else { "Another concept has that name." }
}

// What another tab has saved in a part of the concept that has been edited differently here. A
// stage covers all four ranges, so if the stages clash, each range that it has changed is listed.
pub type Clash = name(Text) | note(Text) | stage(Stage) | range(Measure, Range)

pub fn Draft.clashes(self, board: Board) -> List<Clash> {
  claim if @concept_on(board) is none or @concept_on(board) == @original { result.is_empty() }
  claim if @original is some(was)
      and @concept_on(board) is some(now)
      and @estimate() is some(typed) {
    result.has(:name(now.name)) == is_clash(was.name[..], unicode.trim(@name), now.name[..])
      and result.has(:note(now.note)) == is_clash(was.note[..], unicode.trim(@note), now.note[..])
      and result.has(:stage(now.estimate.stage))
        == (typed != was.estimate and now.estimate != was.estimate and @stage != now.estimate.stage)
      and every m: Measure {
        (opened, latest) = (was.figures().range(m), now.figures().range(m))
        result.has(:range(m, latest))
          == (is_clash(opened, typed.figures.range(m), latest)
            or (@has_stage_clash(board) and latest != opened))
      }
  }

  (some(was), some(now), some(typed)) = (@original, @concept_on(board), @estimate()) else return []
  var found = List<Clash>()
  if is_clash(was.name[..], unicode.trim(@name), now.name[..]) { found.push(:name(now.name)) }
  if is_clash(was.note[..], unicode.trim(@note), now.note[..]) { found.push(:note(now.note)) }
  has_stage_clash = @has_stage_clash(board)
  if has_stage_clash { found.push(:stage(now.estimate.stage)) }
  measures = Measure.all.filter(m => {
    (opened, latest) = (was.figures().range(m), now.figures().range(m))
    is_clash(opened, typed.figures.range(m), latest) or (has_stage_clash and latest != opened)
  })

  found + measures.map(m => Clash.range(m, now.figures().range(m)))
}

pub fn Draft.has_stage_clash(self, board: Board) -> Bool {
  (some(was), some(now), some(typed)) =
    (@original, @concept_on(board), @estimate()) else return false
  typed != was.estimate and now.estimate != was.estimate and @stage != now.estimate.stage
}

fn is_clash<T: Equal>(was: T, typed: T, now: T) -> Bool {
  typed != was and now != was and typed != now
}

pub fn Draft.agreeing(self, board: Board) -> Draft {
  claim result.has_agreed(board)

  agreed_stage: Stage? = if @has_stage_clash(board) { @stage } else { none }
  Draft { ..self, may_replace: @concept_on(board), agreed_stage }
}

pub fn Draft.has_agreed(self, board: Board) -> Bool {
  @may_replace == @concept_on(board) and (@agreed_stage == @stage or not @has_stage_clash(board))
}

fn Draft.needs_consent(self, board: Board) -> Bool {
  not @clashes(board).is_empty() and not @has_agreed(board)
}

// Another tab may have changed the concept since the editor opened. So this only writes the parts
// that were edited, and adds the concept again if it has gone. Returns none if it saves nothing.
pub fn Draft.save_to(self, edit board: Board) -> ignorable Int? {
  claim no_rejection_outlives_a_revision((old board).concepts, board.concepts)
  claim if names.are_clear((old board).concepts) { names.are_clear(board.concepts) }
  claim (result is none) == (@estimate() is none or @needs_consent(old board))
  claim if result is none { identical(board, old board) }
  claim if result is some(id) {
    @estimate() is some(typed)
      and board.concepts.get(id) is some(saved)
      and (@name_problem(old board) is not none or saved.name == @name_on(old board))
      and if @original is some(was) and @concept_on(old board) is some(now) {
        id == was.id
          and has_the_edits(saved.estimate, was.estimate, typed, now.estimate)
          and saved.note
            == if unicode.trim(@note) == was.note { now.note[..] } else { unicode.trim(@note) }
          and reopens_if_revised(old board, board, now, saved)
      } else {
        saved == Concept { id, name: saved.name, note: saved.note, estimate: typed }
          and saved.note == unicode.trim(@note)
          and not (old board).concepts.has(id)
          and others_are_untouched(old board, board, id)
      }
  }

  // The harm would be to wipe out work that the person saving has never seen.
  claim if names.are_clear((old board).concepts)
      and @original is some(was)
      and @concept_on(old board) is some(now)
      and @may_replace != now {
    board.concepts.get(now.id) is some(saved) and keeps_changes(saved, was, now)
  }

  // Or to pass a figure off as something that it isn't, such as a simulated one as measured.
  claim if result is some(id)
      and @estimate() is some(typed)
      and @original is some(was)
      and @concept_on(old board) is some(now)
      and (@may_replace != now or @agreed_stage != @stage) {
    board.concepts.get(id) is some(saved)
      and keeps_its_stage(saved.estimate, was.estimate, typed)
      and keeps_its_stage(saved.estimate, was.estimate, now.estimate)
  }

  estimate = try @estimate()
  if @needs_consent(board) { return none }
  (name, note) = (@name_on(board), unicode.trim(@note))
  if @original is some(was) and @concept_on(board) is some(now) {
    board.describe(now.id, name, merge(was.note, "{note}", now.note))
    board.revise(now.id, merge_estimates(was.estimate, estimate, now.estimate))
    now.id
  } else {
    board.add(name, note, estimate)
  }
}

// Whatever has changed since the editor opened is still there.
spec fn keeps_changes(saved: Concept, was: Concept, now: Concept) -> Bool {
  (now.name == was.name or saved.name == now.name)
    and (now.note == was.note or saved.note == now.note)
    and (now.estimate.stage == was.estimate.stage or saved.estimate.stage == now.estimate.stage)
    and every m: Measure {
      latest = now.figures().range(m)
      latest == was.figures().range(m) or saved.figures().range(m) == latest
    }
}

// If a tab has entered a new range, the saved stage is the one that it had.
spec fn keeps_its_stage(saved: Estimate, was: Estimate, entered: Estimate) -> Bool {
  entered.figures == was.figures or saved.stage == entered.stage
}

// Each range that was typed over is saved as it was typed, and the rest keep their latest values.
// Any edit to the estimate saves the stage that the editor shows.
spec fn has_the_edits(saved: Estimate, was: Estimate, typed: Estimate, now: Estimate) -> Bool {
  saved.stage == (if typed == was { now } else { typed }).stage and every m: Measure {
    is_edited = typed.figures.range(m) != was.figures.range(m)
    saved.figures.range(m) == (if is_edited { typed } else { now }).figures.range(m)
  }
}

// A new estimate reopens all that was dropped for the concept, and a new name or note reopens
// nothing.
spec fn reopens_if_revised(before: Board, after: Board, now: Concept, saved: Concept) -> Bool {
  if saved.estimate == now.estimate {
    saved.status == now.status
      and saved.earlier == now.earlier
      and others_are_untouched(before, after, now.id)
  } else {
    saved.status == :in_play
      and saved.earlier == now.earlier + [now.estimate]
      and are_reopened(before, after, saved)
  }
}

pub fn Draft.delete_from(self, edit board: Board) {
  claim if @concept_on(old board) is some(concept) {
    not board.concepts.has(concept.id) and are_reopened(old board, board, concept)
  } else {
    identical(board, old board)
  }

  if @concept_on(board) is some(concept) { board.delete(concept.id) }
}

pub fn Draft.has_revision(self) -> Bool { @original is some(was) and not was.earlier.is_empty() }

// What can stop a revision from being taken back.
pub type Obstacle = removed | revised_elsewhere | unsaved_edits

// Another tab's change comes first, since undoing the edits wouldn't get past it.
pub fn Draft.obstacle(self, board: Board) -> Obstacle? {
  claim (result == :removed) == (@concept_on(board) is none)
  claim if @original is some(was) and @concept_on(board) is some(now) {
    (result == :revised_elsewhere) == (not have_same_estimates(now, was))
      and (result is none) == (have_same_estimates(now, was) and @shows(was))
  }

  (some(was), some(now)) = (@original, @concept_on(board)) else return :removed
  if now.estimate != was.estimate or now.earlier != was.earlier { return :revised_elsewhere }
  if @has_edits() { :unsaved_edits } else { none }
}

// Each field is just as the editor writes it for this concept.
spec fn Draft.shows(self, concept: Concept) -> Bool {
  @name == concept.name
    and @note == concept.note
    and @stage == concept.estimate.stage
    and @ranges == Measure.all.map(m => TypedRange.of(m, concept.figures().range(m)))
}

spec fn Draft.is_blank(self) -> Bool {
  @name == ""
    and @note == ""
    and @stage == :sketched
    and @ranges == Measure.all.map(_ => TypedRange {})
}

// `reopened` counts the concepts that were dropped for this one, and no longer are.
pub data TakenBack { name: Text, reopened: Int }

// Returns none if it takes nothing back.
pub fn Draft.take_back_from(self, edit board: Board) -> ignorable TakenBack? {
  claim (result is not none)
    == (@original is some(was) and was.earlier.size > 0 and @obstacle(old board) is none)
  claim if result is some(done) {
    @concept_on(old board) is some(now)
      and is_taken_back(old board, board, now)
      and done.name == now.name
  } else {
    identical(board, old board)
  }

  // The harm would be to lose a result that the person has never seen, or any other work.
  claim every id, was in (old board).concepts {
    board.concepts.get(id) is some(now)
      and (now.name, now.note) == (was.name, was.note)
      and (have_same_estimates(now, was)
        or (@original is some(seen) and seen.id == id and have_same_estimates(seen, was)))
  }

  claim board.requirements == (old board).requirements
    and board.rates == (old board).rates
    and board.places == (old board).places
  claim no_rejection_outlives_a_revision((old board).concepts, board.concepts)

  if not @has_revision() or @obstacle(board) is not none { return none }
  now = try @concept_on(board)
  dropped = count_dropped_for(board, now.id)
  board.take_back(now.id)
  TakenBack { name: now.name, reopened: dropped - count_dropped_for(board, now.id) }
}

spec fn have_same_estimates(first: Concept, second: Concept) -> Bool {
  first.estimate == second.estimate and first.earlier == second.earlier
}

// A revision is saved on `before`, and taken back from `later`, which may differ in any other way.
pub proof fn taking_back_restores(typed: Draft, before: Board, later: Board, id: Int) {
  require before.concepts.get(id) is some(was)
    and typed.concept_on(before) == was
    and typed.if_saved_to(before).concepts.get(id) is some(revised)
    and revised.estimate != was.estimate
    and later.concepts.get(id) is some(now)
    and have_same_estimates(now, revised)
  claim after_taking_back(later, id) is some(after)
    and after.concepts.get(id) is some(restored)
    and have_same_estimates(restored, before.concepts[id])
}

// Only claims call this. It edits a board, so it can't be a spec function.
fn after_taking_back(board: Board, id: Int) -> Board? {
  var after = copy board
  Draft.for_concept(try board.concepts.get(id)).take_back_from(edit after)
  after
}

fn count_dropped_for(board: Board, rival: Int) -> Int {
  board.concepts.count((_, concept) => concept.status == :dropped(rival))
}

// The concept that's being edited, as it is now. If the whole board has been replaced, its id may
// belong to a different one, so it's known by its first estimate too, which nothing changes.
pub fn Draft.concept_on(self, board: Board) -> Concept? {
  claim if result is some(found) {
    @original?.id == found.id and board.concepts.get(found.id) == found
  }

  claim if @original is some(opened) and board.concepts.get(opened.id) is some(there) {
    (result is not none) == (there.first_estimate() == opened.first_estimate())
  }

  was = try @original
  now = try board.concepts.get(was.id)
  if now.first_estimate() == was.first_estimate() { now } else { none }
}

fn Draft.name_on(self, board: Board) -> Text {
  claim if @original?.name == unicode.trim(@name) and @concept_on(board) is some(latest) {
    result == latest.name
  } else {
    result == unicode.trim(@name)
  }

  typed: Text = unicode.trim(@name)
  if @original is some(was) and @concept_on(board) is some(now) {
    merge(was.name, typed, now.name)
  } else {
    typed
  }
}

fn merge<T: Equal + Copy>(was: T, typed: T, now: T) -> T {
  if typed == was { now } else { typed }
}

fn merge_estimates(was: Estimate, typed: Estimate, now: Estimate) -> Estimate {
  figures = Figures {
    temperature: merge(was.figures.temperature, typed.figures.temperature, now.figures.temperature),
    noise: merge(was.figures.noise, typed.figures.noise, now.figures.noise),
    weight: merge(was.figures.weight, typed.figures.weight, now.figures.weight),
    cost: merge(was.figures.cost, typed.figures.cost, now.figures.cost),
  }

  Estimate { stage: merge(was, typed, now).stage, figures }
}

pub data Effect { standing: Standing, is_reopened: Bool }

// Lists the concepts that saving would give a new verdict.
pub fn Draft.effects(self, board: Board) -> List<Effect> {
  changed_verdicts(board, @if_saved_to(board))
}

fn Draft.if_saved_to(self, board: Board) -> Board {
  var after = copy board
  @agreeing(board).save_to(edit after)
  after
}

fn changed_verdicts(before: Board, after: Board) -> List<Effect> {
  claim every it in result {
    was = verdict_on(before, it.standing.concept.id)
    standings(after).has(it.standing)
      and was != it.standing.verdict()
      and it.is_reopened == (was == :dropped)
  }

  claim every now in standings(after) {
    verdict_on(before, now.concept.id) == now.verdict() or any it in result { it.standing == now }
  }

  verdicts = Map.of(standings(before), it => (it.concept.id, it.verdict()))
  prove every id: Int { verdicts.get(id) == verdict_on(before, id) }
  standings(after).filter_map(now => {
    was = verdicts.get(now.concept.id)
    if was == now.verdict() { none } else { Effect { standing: now, is_reopened: was == :dropped } }
  })
}

spec fn verdict_on(board: Board, id: Int) -> Verdict? {
  board.concepts.get(id).map(concept => standing_of(concept, board).verdict())
}

// `mark` is none if the concept would lose the one that it has.
pub data NewMark { concept: Concept, mark: Mark? }

pub fn Draft.new_marks(self, board: Board) -> List<NewMark> {
  changed_marks(board, @if_saved_to(board))
}

fn changed_marks(before: Board, after: Board) -> List<NewMark> {
  claim every it in result {
    after.concepts.get(it.concept.id) == it.concept
      and it.mark == mark_on(after, it.concept)
      and it.mark != mark_on(before, it.concept)
  }

  claim every _, concept in after.concepts {
    mark_on(before, concept) == mark_on(after, concept)
      or any it in result { it.concept == concept }
  }

  (was, now) = (Shortlist.of(before), Shortlist.of(after))
  changed = after.in_order().filter(concept => was?.mark(concept) != now?.mark(concept))
  changed.map(concept => NewMark { concept, mark: now?.mark(concept) })
}

spec fn mark_on(board: Board, concept: Concept) -> Mark? { Shortlist.of(board)?.mark(concept) }
