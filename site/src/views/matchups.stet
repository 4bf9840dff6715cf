// The open contests, and the trade-offs that no test can settle.
import ../rules/concept { Concept }
import ../rules/contests { Contest, sure_advantages }
import ../rules/figures { Measure }
import ../scale { Scale }
import ../state
import ../words
import ./navigation
import ./parts { MeasureIcon, Named, RangeBar }

pub view Matchups() {
  live open = state.pairings.contests.filter(it => is_chosen(it.leader, it.trailer))
  live trade_offs = state.pairings.trade_offs.filter(pair => is_chosen(pair.0, pair.1))

  <div class="stack">
    <section class="panel">
      <header>
        <h2>
          "Open contests" <small>"Nearest to being settled first. Further left is better."</small>
        </h2>
        <Chooser/>
      </header>
      if @open.is_empty() { <p class="muted">"There are no open contests here."</p> }
      for contest in @open key (contest.leader.id, contest.trailer.id) row_height 110 {
        <Matchup contest={contest}/>
      }
    </section>
    if not @trade_offs.is_empty() {
      <section class="panel">
        <h2>
          "Trade-offs"
          <small>"No result within these ranges picks a winner, so the choice is yours."</small>
        </h2>
        <ul class="list">
          for (first, second) in @trade_offs key (first.id, second.id) row_height 50 {
            <li class="trade-off">
              <Advantages of={first} over={second}/><Advantages of={second} over={first}/>
            </li>
          }
        </ul>
      </section>
    }
  </div>
}

fn is_chosen(first: Concept, second: Concept) -> Bool {
  id = navigation.chosen else return true
  first.id == id or second.id == id
}

view Chooser() {
  <select
    id="contests-of"
    aria-label="Contests of"
    value={navigation.chosen}
    on.change={navigation.show_contests(value)}
  >
    <option value="">"All concepts"</option>
    for concept in state.running { <option value="{concept.id}">{concept.name}</option> }
  </select>
}

view Matchup(contest: Contest) {
  <article class="matchup">
    <div class="story">
      <h3>
        <Named concept={contest.leader}/>
        <span class="muted">
          if contest.is_two_way { "could beat or lose to" } else { "could beat" }
        </span>
        <Named concept={contest.trailer}/>
      </h3>
      <p>{words.why_open(contest)}</p>
    </div>
    for measure in Measure.all { <Comparison contest={contest} measure={measure}/> }
  </article>
}

view Comparison(contest: Contest, measure: Measure) {
  pair = [contest.leader, contest.trailer]
  axis = Scale.around(pair.map(it => it.figures().range(measure)), none)
  is_key = measure == contest.key_measure
  is_open = contest.open.has(measure)

  <div class="comparison" class.key={is_key} class.open={is_open}>
    <h4>
      <MeasureIcon measure={measure}/>{measure.label}
      <small>
        if is_key { "key figure" } else if is_open { "open" } else { "clear" }
      </small>
    </h4>
    for concept in pair {
      range = concept.figures().range(measure)
      <b>{words.letter(concept.id)}</b>
      <RangeBar id={concept.id} range={range} scale={axis}/>
      <span class="figure">{words.range(measure, range)}</span>
    }
  </div>
}

view Advantages(of: Concept, over: Concept) {
  measures = sure_advantages(of.figures(), over.figures())

  <p>
    <Named concept={of}/>
    <span class="muted">
      if measures.is_empty() {
        "ties on every measure"
      } else {
        "wins on {words.measures(measures)}"
      }
    </span>
  </p>
}
