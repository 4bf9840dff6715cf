// The whole field at a glance. Concepts in the running are in the funnel, and the rest lie under
// it.
import ../rules/concept { Concept, Stage }
import ../state
import ./editor
import ./parts { Token }

pub view Funnel() {
  live ready = state.standings.filter(it => it.verdict() == :ready).map(it => it.concept)

  <section class="panel" id="funnel">
    <h2>"{state.running.size} of {state.standings.size} still in the running"</h2>
    <div class="steps">
      <svg viewBox="0 0 400 100" preserveAspectRatio="none" aria-hidden="true">
        <linearGradient id="cooling">
          <stop offset="0" stop-color="#ff7a45"/>
          <stop offset="0.45" stop-color="#f5c451"/>
          <stop offset="1" stop-color="#22b8d6"/>
        </linearGradient>
        <path
          d="M0 0C130 0 170 24 300 26H400V74H300C170 76 130 100 0 100Z"
          fill="url(#cooling)"
          opacity="0.3"
        />
      </svg>
      for stage in Stage.all {
        here = state.standings.filter(it => it.concept.estimate.stage == stage)
        <Step
          label={stage.label}
          inside={here.filter(it => it.verdict() == :contender).map(it => it.concept)}
          out={here.filter(it => not it.verdict().is_in_running).map(it => it.concept)}
        />
      }
      <Step label="Prototype" inside={@ready} out={[]}/>
    </div>
  </section>
}

view Step(label: Str, inside: [Concept], out: [Concept]) {
  <div class="step" role="group" aria-label="{label} in the funnel">
    <small class="muted">{label}</small>
    <div class="inside">
      for concept in inside { <Marble concept={concept}/> }
    </div>
    <div class="out">
      if not out.is_empty() { <small class="muted">"Out"</small> }
      for concept in out { <Marble concept={concept}/> }
    </div>
  </div>
}

view Marble(concept: Concept) {
  <button
    class="plain"
    aria-label="Open {concept.name}"
    data-tip={concept.name}
    on.click={editor.revise(concept, concept.estimate.stage)}
  >
    <Token id={concept.id}/>
  </button>
}
