import ../rules/figures { Measure }
import ../rules/standing { Standing }
import ../state
import ../words
import ./parts { Named, RangeBar, VerdictBadge }

pub view Card(standing: Standing) {
  concept = standing.concept
  verdict = standing.verdict()

  <article class="concept" id="concept-{concept.id}" data-verdict={verdict.name}>
    <header>
      <h3><Named concept={concept}/></h3>
      if verdict != :contender { <VerdictBadge verdict={verdict}/> }
    </header>
    if not concept.note.is_empty() { <p class="note muted">{concept.note}</p> }
    <dl>
      for measure in Measure.all { <Figure standing={standing} measure={measure}/> }
    </dl>
    <footer>
      <ul class="findings">
        for finding in words.findings(standing) { <li>{finding}</li> }
      </ul>
    </footer>
  </article>
}

view Figure(standing: Standing, measure: Measure) {
  range = standing.concept.figures().range(measure)

  <dt class="muted">{measure.label}</dt>
  <dd><RangeBar id={standing.concept.id} range={range} scale={state.scale_of(measure)}/></dd>
  <dd
    class="figure"
    class.danger={standing.missed.has(measure)}
    class.warning={standing.at_risk.has(measure)}
  >
    {words.range(measure, range)}
  </dd>
}
