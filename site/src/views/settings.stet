// The fields for the shortlist's rates and places.
import browser
import widgets/toasts
import ../rules/rates { Rate, Rates, read_places }
import ../state
import ../typed_range { TypedRange }
import ./parts { AskBeforeLeaving, MeasureIcon }
import ./saved_field { SavedField }

// What has been typed for a rate, and not saved. An end that's none follows the board.
data Typing { low: Text? = none, high: Text? = none, is_refused: Bool = false }

var typings: List<Typing> = Rate.all.map(_ => Typing {})

fn as_saved(rate: Rate) -> TypedRange {
  state.current.rates.range(rate).map(range => TypedRange.of(:cost, range)) else TypedRange {}
}

fn in_fields(rate: Rate) -> TypedRange {
  (typing, saved) = (@typings[Int(rate)], as_saved(rate))
  TypedRange { best: typing.low else saved.best, worst: typing.high else saved.worst }
}

fn forget_typing(rate: Rate) { @typings[Int(rate)] = Typing {} }

fn save(rate: Rate) {
  typed = in_fields(rate)
  if typed.rate_problem() is not none {
    @typings[Int(rate)].is_refused = true
    return
  }

  if typed != as_saved(rate) { state.change(it => it.set_rate(rate, typed.range())) }
  forget_typing(rate)
}

pub view Settings() {
  <section class="panel" id="settings">
    <header>
      <h2>"Rates" <small>"What each is worth to you, from low to high"</small></h2>
      <button
        class="ghost small"
        disabled={state.current.rates == Rates {}}
        on.click={state.change(it => for rate in Rate.all { it.set_rate(rate, none) })}
      >
        "Clear rates"
      </button>
    </header>
    <div class="settings">
      for rate in Rate.all { <RateFields rate={rate}/> }
      <PlacesField/>
    </div>
  </section>
}

// This is drawn whichever view is showing, since a refused rate is kept until it's dealt with.
pub view UnsavedRate(rate: Rate) {
  live saved = state.current.rates.range(rate)

  task give_way_to_a_new_rate {
    restart on @saved

    if @typings[Int(rate)].is_refused { forget_typing(rate) }
  }

  <AskBeforeLeaving has_unsaved_work={in_fields(rate) != as_saved(rate)}/>
}

// The two ends are saved together, at Enter or on leaving both, so that half a range never is.
view RateFields(rate: Rate) {
  live typed = in_fields(rate)

  <div
    class="setting"
    id="rate-{rate.name}"
    role="group"
    aria-label="{rate.measure.label} rate"
    on.keydown.enter={save(rate)}
    on.keydown.escape={forget_typing(rate)}
    on.focusout={
      if not stays_within("rate-{rate.name}", browser.event_of(event.handle)) { save(rate) }
    }
  >
    <span><MeasureIcon measure={rate.measure}/>"Dollars per {rate.per}"</span>
    <div class="ends">
      <input
        aria-label="Low {rate.name} rate"
        placeholder="Low"
        inputmode="decimal"
        autocomplete="off"
        value={@typed.best}
        on.input={@typings[Int(rate)].low = value}
      />
      <span class="muted">"to"</span>
      <input
        aria-label="High {rate.name} rate"
        placeholder="High"
        inputmode="decimal"
        autocomplete="off"
        value={@typed.worst}
        on.input={@typings[Int(rate)].high = value}
      />
    </div>
    if @typings[Int(rate)].is_refused and @typed.rate_problem() is some(problem) {
      <small class="danger" role="alert">"Not saved. {problem}"</small>
    }
  </div>
}

// Whether the focus is moving to something inside the element with this id.
fn stays_within(id: Str, move: browser.Event?) -> Bool {
  next = move?.as<browser.FocusEvent>()?.related_target?.as<Element>() else return false
  next.closest("#{id}") is not none
}

view PlacesField() {
  <label class="setting">
    <span>"Places on the shortlist"</span>
    <SavedField
      aria-label="Places"
      inputmode="numeric"
      autocomplete="off"
      saved="{state.current.places}"
      on.save={set_places(value)}
    />
  </label>
}

fn set_places(typed: Str) {
  places = read_places(typed) else return toasts.show(
    "The number of places must be a whole number from 1 to 99.",
    kind: :warning,
  )

  state.change(it => it.set_places(places))
}
