// Where this editor and another tab have changed the same thing.
part of draft

// What another tab has saved in a part of the concept that has been edited differently here. A
// stage covers all four ranges, so if the stages clash, each range that it has changed is listed.
pub type Clash = name(Text) | note(Text) | stage(Stage) | range(Measure, Range)

pub fn Draft.clashes(self, board: Board) -> List<Clash> {
  claim if @concept_on(board) is none or @concept_on(board) == @original { result.is_empty() }
  claim if @original is some(was)
      and @concept_on(board) is some(now)
      and @fields.estimate() is some(typed) {
    result.has(:name(now.name)) == is_clash(was.name[..], unicode.trim(@fields.name), now.name[..])
      and result.has(:note(now.note))
        == is_clash(was.note[..], unicode.trim(@fields.note), now.note[..])
      and result.has(:stage(now.estimate.stage))
        == (typed != was.estimate
          and now.estimate != was.estimate
          and @fields.stage != now.estimate.stage)
      and every m: Measure {
        (opened, latest) = (was.figures().range(m), now.figures().range(m))
        result.has(:range(m, latest))
          == (is_clash(opened, typed.figures.range(m), latest)
            or (@has_stage_clash(board) and latest != opened))
      }
  }

  (some(was), some(now), some(typed)) =
    (@original, @concept_on(board), @fields.estimate()) else return []
  var found = List<Clash>()
  if is_clash(was.name[..], unicode.trim(@fields.name), now.name[..]) {
    found.push(:name(now.name))
  }

  if is_clash(was.note[..], unicode.trim(@fields.note), now.note[..]) {
    found.push(:note(now.note))
  }

  has_stage_clash = @has_stage_clash(board)
  if has_stage_clash { found.push(:stage(now.estimate.stage)) }
  measures = Measure.all.filter(m => {
    (opened, latest) = (was.figures().range(m), now.figures().range(m))
    is_clash(opened, typed.figures.range(m), latest) or (has_stage_clash and latest != opened)
  })

  found + measures.map(m => Clash.range(m, now.figures().range(m)))
}

fn Draft.has_stage_clash(self, board: Board) -> Bool {
  (some(was), some(now), some(typed)) =
    (@original, @concept_on(board), @fields.estimate()) else return false
  typed != was.estimate and now.estimate != was.estimate and @fields.stage != now.estimate.stage
}

fn is_clash<T: Equal>(was: T, typed: T, now: T) -> Bool {
  typed != was and now != was and typed != now
}
