// Where this editor and another tab have changed the same thing.
part of draft

// What another tab has saved in a part of the concept that has been edited differently here. A
// stage covers all four ranges, so if the stages clash, each range that it has changed is listed.
pub type Clash = name(Text) | note(Text) | stage(Stage) | range(Measure, Range)

pub fn Clash.is_stage(self) -> Bool { self is :stage(_) }

pub fn Draft.clashes(self, board: Board) -> List<Clash> {
  claim if @concept_on(board) is none or @concept_on(board) == @original { result.is_empty() }
  claim if @original is some(was)
      and @concept_on(board) is some(now)
      and @fields.estimate() is some(typed) {
    stages_clash =
      typed != was.estimate and now.estimate != was.estimate and @fields.stage != now.estimate.stage
    result.has(:name(now.name)) == is_clash(was.name[..], unicode.trim(@fields.name), now.name[..])
      and result.has(:note(now.note))
        == is_clash(was.note[..], unicode.trim(@fields.note), now.note[..])
      and result.has(:stage(now.estimate.stage)) == stages_clash
      and every m: Measure {
        (opened, latest) = (was.figures().range(m), now.figures().range(m))
        result.has(:range(m, latest))
          == (is_clash(opened, typed.figures.range(m), latest)
            or (stages_clash and latest != opened))
      }
  }

  (some(versions), some(typed)) = (@versions_on(board), @fields.estimate()) else return []
  (name, note) = (versions.name(@fields.name), versions.note(@fields.note))
  stage = versions.stage(typed)
  var found = List<Clash>()
  if name.has_clash() { found.push(:name(name.latest)) }
  if note.has_clash() { found.push(:note(note.latest)) }
  if stage.has_clash() { found.push(:stage(stage.latest)) }
  measures = Measure.all.filter(m => {
    range = versions.range(typed, m)
    range.has_clash() or (stage.has_clash() and range.is_changed_elsewhere)
  })

  found + measures.map(m => Clash.range(m, versions.range(typed, m).latest))
}

spec fn is_clash<T: Equal>(was: T, typed: T, now: T) -> Bool {
  typed != was and now != was and typed != now
}
