import icons { Icon }
import widgets/toasts
import ../rules/concept { Concept }
import ../rules/figures { Measure }
import ../rules/standing { Standing }
import ../state
import ../words
import ./editor
import ./navigation
import ./parts { MarkBadge, Named, RangeBar, VerdictBadge }

pub view Card(standing: Standing) {
  concept = standing.concept
  verdict = standing.verdict()

  <article class="concept" id="concept-{concept.id}" data-verdict={verdict.name}>
    <header>
      <h3><Named concept={concept}/></h3>
      if verdict != :contender { <VerdictBadge verdict={verdict}/> }
    </header>
    if not concept.note.is_empty() { <p class="note muted">{concept.note}</p> }
    <dl>
      for measure in Measure.all { <Figure standing={standing} measure={measure}/> }
    </dl>
    <footer>
      <div class="findings">
        <ul>
          for finding in words.findings(standing, state.current) { <li>{finding}</li> }
        </ul>
        if verdict.is_in_running { <ContestsLink concept={concept}/> }
      </div>
      <div class="buttons">
        if state.shortlist?.mark(concept) is some(mark) { <MarkBadge mark={mark}/> }
        <Buttons standing={standing}/>
      </div>
    </footer>
  </article>
}

view ContestsLink(concept: Concept) {
  count = state.pairings.contests.count(contest => contest.involves(concept.id))

  <button class="link" on.click={navigation.show_contests(concept.id)}>
    if count == 0 { "No open contests" } else { {count.with_noun("open contest", "open contests")} }
  </button>
}

view Buttons(standing: Standing) {
  (id, name) = (standing.concept.id, standing.concept.name)

  if standing.concept.is_dropped() {
    <button class="small" aria-label="Restore {name}" on.click={state.change(it => it.restore(id))}>
      "Restore"
    </button>
  } else if standing.beaten_by is some(rival) {
    <button class="small" aria-label="Drop {name}" on.click={reject(standing.concept, rival)}>
      "Drop"
    </button>
  }
  <button
    class="small ghost"
    aria-label="Revise {name}"
    on.click={editor.revise(standing.concept, standing.concept.estimate.stage)}
  >
    <Icon name={icons.pencil}/>"Revise"
  </button>
}

fn reject(concept: Concept, rival: Concept) {
  state.change(it => { it.reject(concept.id, rival.id) })
  toasts.show("Dropped {concept.name}. It comes back if {rival.name} is revised.")
}

view Figure(standing: Standing, measure: Measure) {
  range = standing.concept.figures().range(measure)

  <dt class="muted">{measure.label}</dt>
  <dd><RangeBar id={standing.concept.id} range={range} scale={state.scale_of(measure)}/></dd>
  <dd
    class="figure"
    class.danger={standing.missed.has(measure)}
    class.warning={standing.at_risk.has(measure)}
  >
    {words.range(measure, range)}
  </dd>
}
