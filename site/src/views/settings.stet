// The fields for the shortlist's rates and places.
import browser
import widgets/toasts
import ../draft { TypedRange }
import ../rules/rates { Rate, Rates, read_places }
import ../state
import ./parts { AskBeforeLeaving, MeasureIcon }

pub view Settings() {
  <section class="panel" id="settings">
    <header>
      <h2>"Rates" <small>"What each is worth to you, from low to high"</small></h2>
      <button
        class="ghost small"
        disabled={state.current.rates == Rates {}}
        on.click={state.change(it => for rate in Rate.all { it.set_rate(rate, none) })}
      >
        "Clear rates"
      </button>
    </header>
    <div class="settings">
      for rate in Rate.all { <RateFields rate={rate}/> }
      <PlacesField/>
    </div>
  </section>
}

// The two ends are saved together, at Enter or on leaving both, so that half a range never is.
view RateFields(rate: Rate) {
  var low: Text? = none
  var high: Text? = none
  var is_refused = false
  live saved = state.current.rates.range(rate)
  live shown = @saved.map(range => TypedRange.of(:cost, range)) else TypedRange {}
  live typed = TypedRange { best: @low else @shown.best, worst: @high else @shown.worst }

  fn forget_typing() {
    @low = none
    @high = none
    @is_refused = false
  }

  fn save() {
    @is_refused = @typed.rate_problem() is not none
    if @is_refused { return }
    (which, range) = (rate, @typed.range())
    if @typed != @shown { state.change(it => it.set_rate(which, range)) }
    forget_typing()
  }

  task give_way_to_a_new_rate {
    restart on @saved

    if @is_refused { forget_typing() }
  }

  <div
    class="setting"
    id="rate-{rate.name}"
    role="group"
    aria-label="{rate.measure.label} rate"
    on.keydown.enter={save()}
    on.keydown.escape={forget_typing()}
    on.focusout={if not stays_within("rate-{rate.name}", browser.event_of(event.handle)) { save() }}
  >
    <span><MeasureIcon measure={rate.measure}/>"Dollars per {rate.per}"</span>
    <div class="ends">
      <input
        aria-label="Low {rate.name} rate"
        placeholder="Low"
        inputmode="decimal"
        autocomplete="off"
        value={@typed.best}
        on.input={@low = value}
      />
      <span class="muted">"to"</span>
      <input
        aria-label="High {rate.name} rate"
        placeholder="High"
        inputmode="decimal"
        autocomplete="off"
        value={@typed.worst}
        on.input={@high = value}
      />
    </div>
    if @is_refused and @typed.rate_problem() is some(problem) {
      <small class="danger" role="alert">"Not saved. {problem}"</small>
    }
  </div>
  <AskBeforeLeaving has_unsaved_work={@typed != @shown}/>
}

// Whether the focus is moving to something inside the element with this id.
fn stays_within(id: Str, move: browser.Event?) -> Bool {
  next = move?.as<browser.FocusEvent>()?.related_target?.as<Element>() else return false
  next.closest("#{id}") is not none
}

view PlacesField() {
  var typing: Text? = none
  live shown = "{state.current.places}"

  <label class="setting">
    <span>"Places on the shortlist"</span>
    <input
      aria-label="Places"
      inputmode="numeric"
      autocomplete="off"
      value={@typing else @shown}
      on.input={@typing = value}
      on.blur={@typing = none}
      on.change={
        @typing = none
        set_places(value)
      }
    />
  </label>
  <AskBeforeLeaving has_unsaved_work={@typing is some(text) and text != @shown}/>
}

fn set_places(typed: Str) {
  places = read_places(typed) else return toasts.show(
    "The number of places must be a whole number from 1 to 99.",
    kind: :warning,
  )

  state.change(it => it.set_places(places))
}
