// The fields for the shortlist's rates and places.
import browser
import widgets/toasts
import ../rules/shortlist/rates { Rate, Rates, read_places }
import ../state
import ../typed_rate { TypedRate }
import ./parts { MeasureIcon }
import ./saved_field { SavedField }

// These belong to the page and not to a view, since a refused rate is kept across views.
var typed_rates: List<TypedRate> = Rate.all.map(_ => TypedRate {})
live saved_rates = state.current.rates

pub live has_unsaved_rate =
  Rate.all.any(rate => @typed_rates[Int(rate)].differs_from(@saved_rates.range(rate)))

fn forget_typing(rate: Rate) { @typed_rates[Int(rate)] = TypedRate {} }

fn save(rate: Rate) {
  (typed, saved) = (copy @typed_rates[Int(rate)], @saved_rates.range(rate))
  if typed.problem(saved) is not none {
    @typed_rates[Int(rate)].is_refused = true
    return
  }

  if typed.differs_from(saved) { state.change(it => it.set_rate(rate, typed.range(saved))) }
  forget_typing(rate)
}

var previous_rates = Rates {}

// A refused rate is dropped when that saved rate changes, as by Undo or in another tab.
task give_way_to_new_rates {
  restart on @saved_rates

  for rate in Rate.all {
    has_changed = @saved_rates.range(rate) != @previous_rates.range(rate)
    if has_changed and @typed_rates[Int(rate)].is_refused { forget_typing(rate) }
  }

  @previous_rates = @saved_rates
}

pub view Settings() {
  <section class="panel" id="settings">
    <header>
      <h2>"Rates" <small>"What each is worth to you, from low to high"</small></h2>
      <button
        class="ghost small"
        disabled={@saved_rates == Rates {}}
        on.click={state.change(it => for rate in Rate.all { it.set_rate(rate, none) })}
      >
        "Clear rates"
      </button>
    </header>
    <div class="settings">
      for rate in Rate.all { <RateFields rate={rate}/> }
      <PlacesField/>
    </div>
  </section>
}

// The two ends are saved together, at Enter or on leaving both, so that half a range never is.
view RateFields(rate: Rate) {
  live typed = @typed_rates[Int(rate)]
  live saved = @saved_rates.range(rate)

  <div
    class="setting"
    id="rate-{rate.name}"
    role="group"
    aria-label="{rate.measure.label} rate"
    on.keydown.enter={save(rate)}
    on.keydown.escape={forget_typing(rate)}
    on.focusout={
      if not stays_within("rate-{rate.name}", browser.event_of(event.handle)) { save(rate) }
    }
  >
    <span><MeasureIcon measure={rate.measure}/>"Dollars per {rate.per}"</span>
    <div class="ends">
      <input
        aria-label="Low {rate.name} rate"
        placeholder="Low"
        inputmode="decimal"
        autocomplete="off"
        value={@typed.low_text(@saved)}
        on.input={@typed_rates[Int(rate)].low = value}
      />
      <span class="muted">"to"</span>
      <input
        aria-label="High {rate.name} rate"
        placeholder="High"
        inputmode="decimal"
        autocomplete="off"
        value={@typed.high_text(@saved)}
        on.input={@typed_rates[Int(rate)].high = value}
      />
    </div>
    if @typed.is_refused and @typed.problem(@saved) is some(problem) {
      <small class="danger" role="alert">"Not saved. {problem}"</small>
    }
  </div>
}

// Whether the focus is moving to something inside the element with this id.
fn stays_within(id: Str, move: browser.Event?) -> Bool {
  next = move?.as<browser.FocusEvent>()?.related_target?.as<Element>() else return false
  next.closest("#{id}") is not none
}

view PlacesField() {
  <label class="setting">
    <span>"Places on the shortlist"</span>
    <SavedField
      aria-label="Places"
      inputmode="numeric"
      autocomplete="off"
      saved="{state.current.places}"
      on.save={set_places(value)}
    />
  </label>
}

fn set_places(typed: Str) {
  places = read_places(typed) else return toasts.show(
    "The number of places must be a whole number from 1 to 99.",
    kind: :warning,
  )

  state.change(it => it.set_places(places))
}
