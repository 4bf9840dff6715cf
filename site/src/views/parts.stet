// Small pieces that several views draw.
import icons { Icon }
import router
import ../rules/concept { Concept }
import ../rules/figures { Measure, Range }
import ../rules/standing { Verdict }
import ../scale { Scale }
import ../words

// Has the browser ask before a reload, or before the tab is closed.
pub view AskBeforeLeaving(has_unsaved_work: Bool) {
  task ask {
    run while has_unsaved_work

    await router.ask_before_leaving("Leave without saving?")
  }
}

// Stepping by the golden angle gives neighboring concepts very different colors.
pub fn hue(id: Int) -> Int { (230 + id % 360 * 137) % 360 }

pub view Token(id: Int) {
  <span class="token" style.--hue={hue(id)} aria-hidden="true">{words.letter(id)}</span>
}

pub view Named(concept: Concept) {
  <span class="named"><Token id={concept.id}/><span class="name">{concept.name}</span></span>
}

pub view MeasureIcon(measure: Measure) {
  match measure {
    :temperature => <Icon name={icons.thermometer}/>
    :noise => <Icon name={icons.volume_2}/>
    :weight => <Icon name={icons.weight}/>
    :cost => <Icon name={icons.coins}/>
  }
}

table tone(verdict: Verdict) -> Literal {
  :ready     => "success"
  :contender => "primary"
  :beaten    => "warning"
  :misses    => "danger"
  :dropped   => "muted"
}

pub view VerdictBadge(verdict: Verdict) {
  <span class="badge verdict {tone(verdict)}">{verdict.label}</span>
}

// A concept's range as a bar. What lies past the scale's limit is hatched.
pub view RangeBar(id: Int, range: Range, scale: Scale) {
  <div class="track" aria-hidden="true">
    start = scale.percent(range.best)
    <div
      class="bar"
      style.--hue={hue(id)}
      style.left="{start}%"
      style.width="{scale.percent(range.worst) - start}%"
    ></div>
    if scale.limit is some(most) {
      <div class="over-limit" style.left="{scale.percent(most)}%"></div>
    }
  </div>
}
