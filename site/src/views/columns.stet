// The board itself, with a column of cards for each stage.
import ../rules/concept { Stage }
import ../state
import ./card { Card }

pub view Columns() {
  live lists = Stage.all.map(
    stage => state.standings.filter(
      it => it.concept.estimate.stage == stage and not it.concept.is_dropped()
    )
  )

  <div class="stages">
    for index, stage in Stage.all key stage {
      <section class="stage" id={stage.name}>
        <h2>{stage.label}<span class="badge">{@lists[index].size}</span></h2>
        for standing in @lists[index] key standing.concept.id { <Card standing={standing}/> }
      </section>
    }
    <Dropped/>
  </div>
}

view Dropped() {
  live dropped = state.standings.filter(it => it.concept.is_dropped())

  <section class="stage" id="dropped">
    <h2>"Dropped"<span class="badge">{@dropped.size}</span></h2>
    <p class="muted">
      "A concept can be dropped only when a rival's worst case is at least as good as its best "
      "case on every measure, and better on one. Revising that rival brings it back."
    </p>
    <div class="stages">
      for standing in @dropped key standing.concept.id { <Card standing={standing}/> }
    </div>
  </section>
}
