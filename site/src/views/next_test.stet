// The test that's recommended, with what each of its results would mean.
import icons { Icon }
import ../rules/figures { Amount, Hundredths }
import ../rules/next_test { Outcome, Trial }
import ../scale { Scale }
import ../state
import ../words
import ./editor
import ./parts { RangeBar, Token }

pub view NextTest() {
  var rank = 0

  task return_to_best {
    restart on state.current

    @rank = 0
  }

  <section class="panel dark" id="next-test">
    <header>
      <h2>
        <Icon name={icons.flask_conical}/>if @rank == 0 { "Best next test" } else { "Another test" }
      </h2>
      if state.trials.size > 1 { <Pager rank={edit @rank} count={state.trials.size}/> }
    </header>
    if state.trials.get(@rank) is some(trial) {
      <Recommendation trial={trial}/>
    } else {
      <p class="conclusion">{words.conclusion(state.standings)}</p>
    }
  </section>
}

view Pager(edit rank: Int, count: Int) {
  <div class="pager">
    <button
      class="ghost icon small"
      aria-label="Better test"
      disabled={@rank == 0}
      on.click={@rank -= 1}
    >
      <Icon name={icons.chevron_left}/>
    </button>
    <span class="muted">"{@rank + 1} of {count}"</span>
    <button
      class="ghost icon small"
      aria-label="Next best test"
      disabled={@rank >= count - 1}
      on.click={@rank += 1}
    >
      <Icon name={icons.chevron_right}/>
    </button>
  </div>
}

view Recommendation(trial: Trial) {
  concept = trial.concept

  <h3>
    <Token id={concept.id}/>
    <span class="title">{words.test_title(concept, trial.measure)}</span>
  </h3>
  <p class="muted reason">{words.why_test(trial)}</p>
  <WhatIf trial={trial} key={(concept.id, trial.measure, trial.range())}/>
  <footer>
    <small class="muted">
      "The odds assume an exact result, equally likely anywhere in the range."
    </small>
    <button class="primary" on.click={editor.enter_result(concept, trial.measure)}>
      "Enter the result"
    </button>
  </footer>
}

// A slider for trying out a result. It lights up what would follow, and changes nothing.
view WhatIf(trial: Trial) {
  var above_best = trial.range().width() / 2

  range = trial.range()
  supposed: Amount = Hundredths.units(range.best.units + @above_best)
  left = state.running.size - trial.outcomes.count(it => it.results.has(supposed))

  <div class="what-if">
    <ul>
      for at, outcome in trial.outcomes key at {
        <Result trial={trial} outcome={outcome} is_lit={outcome.results.has(supposed)}/>
      }
    </ul>
    <p class="supposing">
      "What if it's "
      <b>{words.amount(trial.measure, supposed)}</b>
      "? That leaves {left} in the running."
    </p>
    <div class="slider">
      <input
        type="range"
        aria-label="Try a result"
        aria-valuetext={words.amount(trial.measure, supposed)}
        min="0"
        max={range.width()}
        value={edit @above_best}
      />
      <small>{words.amount(trial.measure, range.best)}</small>
      <small>{words.amount(trial.measure, range.worst)}</small>
    </div>
  </div>
}

view Result(trial: Trial, outcome: Outcome, is_lit: Bool) {
  ruled_out = if outcome.consequence is :beats(rival) { rival.id } else { trial.concept.id }

  <li class.lit={is_lit}>
    <span class="outcome">{words.outcome(trial.measure, outcome)}</span>
    <RangeBar
      id={ruled_out}
      range={outcome.results}
      scale={Scale { span: trial.range(), margin: 0.0 }}
    />
    <b class="chance">{words.chance(trial.percent_chance(outcome))}</b>
  </li>
}
