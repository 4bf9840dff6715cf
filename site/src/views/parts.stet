// Small pieces that several views draw.
import icons { Icon }
import router
import ../rules/concept { Concept }
import ../rules/figures { Measure, Range }
import ../rules/shortlist/shortlist { Mark }
import ../rules/shortlist/totals { Excess }
import ../rules/standing { Verdict }
import ../scale { Scale, percent_between }
import ../words

// Has the browser ask before a reload, or before the tab is closed.
pub view AskBeforeLeaving(has_unsaved_work: Bool) {
  task ask {
    run while has_unsaved_work

    await router.ask_before_leaving("Leave without saving?")
  }
}

// Stepping by the golden angle gives neighboring concepts very different colors.
pub fn hue(id: Int) -> Int { (230 + id % 360 * 137) % 360 }

pub view Token(id: Int) {
  <span class="token" style.--hue={hue(id)} aria-hidden="true">{words.letter(id)}</span>
}

pub view Named(concept: Concept) {
  <span class="named"><Token id={concept.id}/><span class="name">{concept.name}</span></span>
}

pub view MeasureIcon(measure: Measure) {
  match measure {
    :temperature => <Icon name={icons.thermometer}/>
    :noise => <Icon name={icons.volume_2}/>
    :weight => <Icon name={icons.weight}/>
    :cost => <Icon name={icons.coins}/>
  }
}

table tone(verdict: Verdict) -> Literal {
  :ready     => "success"
  :contender => "primary"
  :beaten    => "warning"
  :misses    => "danger"
  :dropped   => "muted"
}

pub view VerdictBadge(verdict: Verdict) {
  <span class="badge verdict {tone(verdict)}">{verdict.label}</span>
}

pub view MarkBadge(mark: Mark) {
  <span class="badge mark" data-mark={mark.name}>{mark.label}</span>
}

view Bar(id: Int, start: F64, end: F64) {
  <div class="bar" style.--hue={hue(id)} style.left="{start}%" style.width="{end - start}%"></div>
}

// A concept's range as a bar. What lies past the scale's limit is hatched.
pub view RangeBar(id: Int, range: Range, scale: Scale) {
  <div class="track" aria-hidden="true">
    <Bar id={id} start={scale.percent(range.best)} end={scale.percent(range.worst)}/>
    if scale.limit is some(most) {
      <div class="over-limit" style.left="{scale.percent(most)}%"></div>
    }
  </div>
}

// How far a total could be from the first's, which is drawn as a line.
pub view ExcessBar(id: Int, excess: Excess, span: Excess) {
  [start, end, level] = [excess.least, excess.most, 0].map(
    it => percent_between(it, span.least, span.most, 5.0)
  ) else return

  <div class="track" aria-hidden="true">
    <Bar id={id} start={start} end={end}/>
    <div class="level" style.left="{level}%"></div>
  </div>
}
