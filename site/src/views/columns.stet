// The board itself, with a column of cards for each stage.
import ../rules/concept { Stage }
import ../state
import ./card { Card }

pub view Columns() {
  live lists = Stage.all.map(
    stage => state.standings.filter(
      it => it.concept.estimate.stage == stage and not it.concept.is_dropped()
    )
  )

  <div class="stages">
    for index, stage in Stage.all key stage {
      <section class="stage" id={stage.name}>
        <h2>{stage.label}<span class="badge">{@lists[index].size}</span></h2>
        for standing in @lists[index] key standing.concept.id { <Card standing={standing}/> }
      </section>
    }
  </div>
}
