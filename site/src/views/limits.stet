// The fields for the requirements.
import widgets/toasts
import ../rules/figures { Measure, read_amount }
import ../state
import ../words
import ./parts { MeasureIcon }
import ./saved_field { SavedField }

pub view Limits() {
  <section class="panel">
    <h2>"Requirements" <small>"The most that the laptop can allow"</small></h2>
    <div class="limits">
      for measure in Measure.all { <Limit measure={measure}/> }
    </div>
  </section>
}

view Limit(measure: Measure) {
  live shown =
    state.current.requirements.limit(measure).map(it => words.number(measure, it)) else ""

  <label>
    <span><MeasureIcon measure={measure}/>{measure.label}</span>
    <div class="input">
      <SavedField
        aria-label="{measure.label} limit"
        inputmode="decimal"
        placeholder="No limit"
        saved={@shown}
        on.save={set_limit(measure, value)}
      />
      <span>{measure.unit}</span>
    </div>
  </label>
}

fn set_limit(measure: Measure, typed: Str) {
  limit = read_amount(typed)
  if limit is none and not typed.is_blank() {
    return toasts.show("The {measure.name} limit must be {words.amount_rule}.", kind: :warning)
  }

  state.change(it => it.set_limit(measure, limit))
}
