// Two measures plotted against each other, with a box for all that each concept could turn out to
// be.
import ../rules/figures { Measure }
import ../rules/standing { Standing }
import ../state
import ../words
import ./editor
import ./parts { Named, VerdictBadge, hue }

var across = Measure.cost
var up = Measure.temperature

pub view RangeMap() {
  var pointed_at: Int? = none

  <section class="panel">
    <header>
      <h2>"Map" <small>"Lower left is better. The larger the box, the less is known."</small></h2>
      <div class="axes">
        <AxisChooser label="Up" measure={edit @up}/>
        "against"
        <AxisChooser label="Across" measure={edit @across}/>
      </div>
    </header>
    if state.standings.is_empty() {
      <p class="muted">"There are no concepts to plot yet."</p>
    } else {
      <div class="map">
        <div class="plot">
          <Grid/>
          // Small boxes are drawn last, so that large ones don't cover them.
          for standing in state.standings.sorted_by(it => -area(it)) key standing.concept.id {
            <Region standing={standing} is_lit={@pointed_at == standing.concept.id}/>
          }
        </div>
        <ul on.pointerleave={@pointed_at = none}>
          for standing in state.standings.sorted_by(it => Int(it.verdict()))
              key standing.concept.id {
            <li
              class.out={not standing.verdict().is_in_running}
              on.pointerenter={@pointed_at = standing.concept.id}
            >
              <Named concept={standing.concept}/><VerdictBadge verdict={standing.verdict()}/>
            </li>
          }
        </ul>
      </div>
    }
  </section>
}

fn area(standing: Standing) -> Int {
  figures = standing.concept.figures()
  figures.range(@across).width() * figures.range(@up).width()
}

view AxisChooser(label: Str, edit measure: Measure) {
  <select aria-label={label} value={edit @measure}>
    for choice in Measure.all { <option value={choice.name}>{choice.label}</option> }
  </select>
}

view Grid() {
  (x, y) = (state.scale_of(@across), state.scale_of(@up))

  for at, tick in x.ticks() key at {
    <div class="x-tick" style.left="{x.percent(tick)}%">
      <span>{words.amount(@across, tick)}</span>
    </div>
  }
  for at, tick in y.ticks() key at {
    <div class="y-tick" style.bottom="{y.percent(tick)}%">
      <span>{words.amount(@up, tick)}</span>
    </div>
  }
  if x.limit is some(most) { <div class="x-limit" style.left="{x.percent(most)}%"></div> }
  if y.limit is some(most) {
    <div class="y-limit" style.bottom="{y.percent(most)}%"></div>
  }
}

view Region(standing: Standing, is_lit: Bool) {
  concept = standing.concept
  (x, y) = (state.scale_of(@across), state.scale_of(@up))
  (wide, tall) = (concept.figures().range(@across), concept.figures().range(@up))
  description = "{concept.name}: {words.range(@up, tall)}, {words.range(@across, wide)}"

  <button
    class="plain region"
    class.out={not standing.verdict().is_in_running}
    class.lit={is_lit}
    aria-label={description}
    data-tip={description}
    style.--hue={hue(concept.id)}
    style.left="{x.percent(wide.best)}%"
    style.bottom="{y.percent(tall.best)}%"
    style.width="{x.percent(wide.worst) - x.percent(wide.best)}%"
    style.height="{y.percent(tall.worst) - y.percent(tall.best)}%"
    on.click={editor.revise(concept, concept.estimate.stage)}
  >
    <span>{words.letter(concept.id)}</span>
  </button>
}
