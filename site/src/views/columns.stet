// The board itself, with a column of cards for each stage.
import extra/sortable
import ../rules/concept { Stage }
import ../state
import ./card { Card }
import ./editor

// A new stage brings new figures, so a card only changes column when the editor is saved.
fn move_card(move: sortable.Move<Int>) {
  if move.to.list != move.from.list {
    moved = state.current.concepts.get(move.id) else return
    return editor.revise(moved, Stage.all[move.to.list])
  }

  state.change(it => {
    var ids = it.in_order().map(concept => concept.id)
    move.apply(edit ids, id => id)
    it.arrange(ids)
  })
}

pub view Columns() {
  live lists = Stage.all.map(
    stage => state.standings.filter(
      it => it.concept.estimate.stage == stage and not it.concept.is_dropped()
    )
  )
  live cards =
    sortable.board(@lists, it => it.concept.id, it => it.concept.name, on.move: move_card(value))

  <div class="stages">
    for index, stage in Stage.all key stage {
      <section class="stage" id={stage.name}>
        <h2>{stage.label}<span class="badge">{@lists[index].size}</span></h2>
        if @lists[index].is_empty() {
          <p class="muted">
            if stage == :sketched {
              "Add a concept to sketch a new idea."
            } else {
              "Drag a card here once it's {stage.name}."
            }
          </p>
        }
        <sortable.Column class="cards" board={@cards} index={index} label={stage.label}>
          view row(standing) { <Card standing={standing}/> }
        </sortable.Column>
      </section>
    }
    <Dropped/>
  </div>
}

view Dropped() {
  live dropped = state.standings.filter(it => it.concept.is_dropped())

  <section class="stage" id="dropped">
    <h2>"Dropped"<span class="badge">{@dropped.size}</span></h2>
    <p class="muted">
      "A concept can be dropped only when a rival's worst case is at least as good as its best "
      "case on every measure, and better on one. Revising that rival brings it back."
    </p>
    <div class="stages">
      for standing in @dropped key standing.concept.id { <Card standing={standing}/> }
    </div>
  </section>
}
