// Where this editor and another tab have changed the same thing, and agreeing to save over that.
part of draft

// What another tab has saved in a part of the concept that has been edited differently here. A
// stage covers all four ranges, so if the stages clash, each range that it has changed is listed.
pub type Clash = name(Text) | note(Text) | stage(Stage) | range(Measure, Range)

pub fn Draft.clashes(self, board: Board) -> List<Clash> {
  claim if @concept_on(board) is none or @concept_on(board) == @original { result.is_empty() }
  claim if @original is some(was)
      and @concept_on(board) is some(now)
      and @estimate() is some(typed) {
    result.has(:name(now.name)) == is_clash(was.name[..], unicode.trim(@name), now.name[..])
      and result.has(:note(now.note)) == is_clash(was.note[..], unicode.trim(@note), now.note[..])
      and result.has(:stage(now.estimate.stage))
        == (typed != was.estimate and now.estimate != was.estimate and @stage != now.estimate.stage)
      and every m: Measure {
        (opened, latest) = (was.figures().range(m), now.figures().range(m))
        result.has(:range(m, latest))
          == (is_clash(opened, typed.figures.range(m), latest)
            or (@has_stage_clash(board) and latest != opened))
      }
  }

  (some(was), some(now), some(typed)) = (@original, @concept_on(board), @estimate()) else return []
  var found = List<Clash>()
  if is_clash(was.name[..], unicode.trim(@name), now.name[..]) { found.push(:name(now.name)) }
  if is_clash(was.note[..], unicode.trim(@note), now.note[..]) { found.push(:note(now.note)) }
  has_stage_clash = @has_stage_clash(board)
  if has_stage_clash { found.push(:stage(now.estimate.stage)) }
  measures = Measure.all.filter(m => {
    (opened, latest) = (was.figures().range(m), now.figures().range(m))
    is_clash(opened, typed.figures.range(m), latest) or (has_stage_clash and latest != opened)
  })

  found + measures.map(m => Clash.range(m, now.figures().range(m)))
}

pub fn Draft.has_stage_clash(self, board: Board) -> Bool {
  (some(was), some(now), some(typed)) =
    (@original, @concept_on(board), @estimate()) else return false
  typed != was.estimate and now.estimate != was.estimate and @stage != now.estimate.stage
}

fn is_clash<T: Equal>(was: T, typed: T, now: T) -> Bool {
  typed != was and now != was and typed != now
}

pub fn Draft.agreeing(self, board: Board) -> Draft {
  claim result.has_agreed(board)

  agreed_stage: Stage? = if @has_stage_clash(board) { @stage } else { none }
  Draft { ..self, may_replace: @concept_on(board), agreed_stage }
}

pub fn Draft.has_agreed(self, board: Board) -> Bool {
  @may_replace == @concept_on(board) and (@agreed_stage == @stage or not @has_stage_clash(board))
}

fn Draft.needs_consent(self, board: Board) -> Bool {
  not @clashes(board).is_empty() and not @has_agreed(board)
}
