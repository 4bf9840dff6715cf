// The dialog in which a concept is added or revised.
import widgets/dialog
import widgets/toasts
import ../draft { Clash, Draft, Obstacle }
import ../rules/concept { Concept, Stage }
import ../rules/figures { Measure }
import ../scale { Scale }
import ../state
import ../typed_range { TypedRange }
import ../words
import ./parts { AskBeforeLeaving, MarkBadge, MeasureIcon, Named, RangeBar, VerdictBadge }

var open_draft: Draft? = none

pub fn add() { @open_draft = Draft.blank() }

pub fn revise(concept: Concept, stage: Stage) {
  var draft = Draft.for_concept(concept)
  draft.fields.stage = stage
  @open_draft = draft
}

pub fn enter_result(concept: Concept, measure: Measure) {
  @open_draft = Draft.for_concept(concept)
  Window.focus("best-{measure.name}")
}

action close_with_care() {
  skip if running

  has_edits = @open_draft?.has_edits() else false
  if not has_edits
      or await dialog.confirm("Discard your changes?", accept: "Discard", decline: "Keep editing") {
    @open_draft = none
  }
}

fn delete(draft: Draft) {
  if draft.concept_on(state.current) is some(concept) {
    state.change(it => draft.delete_from(edit it))
    toasts.show("Deleted {concept.name}. Undo brings it back.")
  }

  @open_draft = none
}

// If another tab has got there first, the editor stays open, and says so.
fn take_back(draft: Draft) {
  done = state.change(it => draft.take_back_from(edit it)) else return
  concepts = done.reopened.with_noun("dropped concept", "dropped concepts")
  reopening = if done.reopened == 0 { "" } else { ", which reopens {concepts}" }
  toasts.show(
    "Took back the last revision of {done.name}{reopening}. Undo brings the revision back."
  )
  @open_draft = none
}

pub view Editor() {
  if @open_draft is some(draft) {
    <dialog.Dialog class="editor" aria-labelledby="editor-title" on.close={close_with_care()}>
      <Form draft={edit draft}/>
    </dialog.Dialog>
    <AskBeforeLeaving has_unsaved_work={draft.has_edits()}/>
  }
}

view Form(edit draft: Draft) {
  var shows_problems = false
  live name_problem = @draft.name_problem(state.current)

  fn save() {
    @shows_problems = true
    if @name_problem is not none { return Window.focus("name") }
    if @draft.fields.ranges.find_where(it => it.range() is none) is some(at) {
      return Window.focus("best-{Measure.all[at].name}")
    }

    finished = copy @draft
    if state.change(it => finished.save_to(edit it)) is none { return Window.focus("may-replace") }
    @open_draft = none
  }

  <form on.submit={save()}>
    <div class="contents">
      <h2 id="editor-title">
        if @draft.original is some(original) { "Revise {original.name}" } else { "Add a concept" }
      </h2>
      <div class="about">
        <label>
          "Name"
          <input
            id="name"
            aria-label="Name"
            autocomplete="off"
            autofocus
            value={edit @draft.fields.name}
          />
          if @shows_problems and @name_problem is some(problem) {
            <small class="danger" role="alert">{problem}</small>
          }
        </label>
        <label>
          "Stage"
          <select value={edit @draft.fields.stage}>
            for stage in Stage.all { <option value={stage.name}>{stage.label}</option> }
          </select>
        </label>
        <label class="whole-row">
          "Note" <input autocomplete="off" value={edit @draft.fields.note}/>
        </label>
      </div>
      for at, measure in Measure.all key measure {
        // allow(old-index): There is one range for each measure, and they never move.
        <RangeFields
          measure={measure}
          ends={edit @draft.fields.ranges[at]}
          original={@draft.original}
          shows_problem={@shows_problems}
        />
      }
      <Clashes draft={edit @draft}/>
      <Effects draft={@draft}/>
    </div>
    <footer>
      if @draft.original is not none {
        <button type="button" class="ghost delete" on.click={delete(copy @draft)}>"Delete"</button>
      }
      if @draft.has_revision() { <TakeBack draft={@draft}/> }
      <div class="closing">
        <button type="button" on.click={@open_draft = none}>"Cancel"</button>
        <button class="primary">"Save"</button>
      </div>
    </footer>
  </form>
}

view TakeBack(draft: Draft) {
  live obstacle = draft.obstacle(state.current)

  <button
    type="button"
    aria-describedby="obstacle"
    disabled={@obstacle is not none}
    on.click={take_back(copy draft)}
  >
    "Take back last revision"
  </button>
  <small id="obstacle" class="muted" role="status">
    if @obstacle is some(found) { {explain(found)} }
  </small>
}

table explain(obstacle: Obstacle) -> Str {
  :removed           => "Another tab has removed this concept, so nothing can be taken back."
  :revised_elsewhere => "Another tab has changed these estimates, so nothing can be taken back."
  :unsaved_edits     => "A revision can't be taken back while you have unsaved changes."
}

view RangeFields(measure: Measure, edit ends: TypedRange, original: Concept?, shows_problem: Bool) {
  <div class="range" id="range-{measure.name}" role="group" aria-label={measure.label}>
    <span class="measure">
      <MeasureIcon measure={measure}/>{measure.label}<small class="muted">{measure.unit}</small>
    </span>
    <input
      id="best-{measure.name}"
      aria-label="Best {measure.name}"
      placeholder="Best"
      inputmode="decimal"
      autocomplete="off"
      value={edit @ends.best}
    />
    <span class="muted">"to"</span>
    <input
      aria-label="Worst {measure.name}"
      placeholder="Worst"
      inputmode="decimal"
      autocomplete="off"
      value={edit @ends.worst}
    />
    if original is some(concept) {
      <Trail concept={concept} measure={measure} ends={@ends}/>
    }
    if shows_problem and @ends.problem() is some(problem) {
      <small class="danger whole-row" role="alert">{problem}</small>
    }
  </div>
}

// Each range that a figure has had, oldest first, and then the one that's being typed.
view Trail(concept: Concept, measure: Measure, ends: TypedRange) {
  live steps = {
    var all = (concept.earlier + [concept.estimate]).map(
      it => ("{it.stage.label}", it.figures.range(measure))
    )
    if ends.range() is some(range) and range != concept.figures().range(measure) {
      all.push(("New", range))
    }

    all
  }

  live axis = Scale.around(@steps.map(it => it.1), state.current.requirements.limit(measure))

  <ol class="trail">
    for at, (label, range) in @steps key at {
      <li>
        <span>"{label} "</span>
        <RangeBar id={concept.id} range={range} scale={@axis}/>
        <span>{words.range(measure, range)}</span>
      </li>
    }
  </ol>
}

// The box shows whether the agreement still holds, so it can clear without being clicked.
view Clashes(edit draft: Draft) {
  live clashes = @draft.clashes(state.current)

  if not @clashes.is_empty() {
    <section class="alert warning clashes" role="alert">
      <p>"Another tab has changed what you're editing. It saved:"</p>
      <ul>
        for at, clash in @clashes key at { <li>{describe(clash)}</li> }
      </ul>
      if @clashes.any(Clash.is_stage) {
        <p>
          "Saving makes it {@draft.fields.stage.label}. "
          "The ranges that you haven't edited keep their latest values."
        </p>
      }
      <label>
        <input
          type="checkbox"
          id="may-replace"
          checked={@draft.has_agreed(state.current)}
          on.change={
            @draft = if checked {
              @draft.agreeing(state.current)
            } else {
              @draft.without_agreement()
            }
          }
        />
        "Replace that with mine"
      </label>
    </section>
  }
}

fn describe(clash: Clash) -> Text {
  match clash {
    :name(name) => "Name: {name}"
    :note(note) => if note.is_empty() { "No note" } else { "Note: {note}" }
    :stage(stage) => "Stage: {stage.label}"
    :range(measure, range) => "{measure.label}: {words.range(measure, range)}"
  }
}

view Effects(draft: Draft) {
  live effects = draft.effects(state.current)
  live new_marks = draft.new_marks(state.current)

  <section class="effects" aria-live="polite">
    <h3>"If you save this"</h3>
    if draft.fields.estimate() is none {
      <p class="muted">"Give four ranges, each from low to high, to see what changes."</p>
    } else if @effects.is_empty() {
      <p class="muted">"No verdict changes."</p>
    }
    for effect in @effects key effect.standing.concept.id {
      <p>
        <Named concept={effect.standing.concept}/>
        if effect.is_reopened { <span class="badge">"Reopened"</span> }
        <VerdictBadge verdict={effect.standing.verdict()}/>
      </p>
    }
    if not @new_marks.is_empty() { <h4>"Shortlist marks"</h4> }
    for change in @new_marks key change.concept.id {
      <p class="new-mark">
        <Named concept={change.concept}/>
        if change.mark is some(mark) {
          <MarkBadge mark={mark}/>
        } else {
          <span class="badge">"No longer marked"</span>
        }
      </p>
    }
  </section>
}
