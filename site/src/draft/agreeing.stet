// Save waits while there's a clash, until the person has agreed to replace what another tab saved.
part of draft

// `to_replace` is the version of the concept that they saw. If the stages clashed then, `stage` is
// the one that the editor showed.
data Agreement { to_replace: Concept, stage: Stage? }

pub fn Draft.agreeing(self, board: Board) -> Draft {
  claim result.has_agreed(board)

  stage: Stage? = if @clashes(board).any(Clash.is_stage) { @fields.stage } else { none }
  Draft { ..self, agreement: @concept_on(board).map(now => Agreement { to_replace: now, stage }) }
}

pub fn Draft.without_agreement(self) -> Draft { Draft { ..self, agreement: none } }

// An agreement only holds while the concept is as they saw it. If the stages clash, it also has to
// be for the stage that the editor shows now.
pub fn Draft.has_agreed(self, board: Board) -> Bool {
  @agreement?.to_replace == @concept_on(board)
    and (@agreement?.stage == @fields.stage or not @clashes(board).any(Clash.is_stage))
}

fn Draft.needs_agreement(self, board: Board) -> Bool {
  not @clashes(board).is_empty() and not @has_agreed(board)
}
