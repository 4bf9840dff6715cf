// Which of the concepts in the running to build.
import icons { Icon }
import ../rules/concept { Concept }
import ../rules/shortlist/advice as deciding { advise }
import ../rules/shortlist/doubts { doubts_about }
import ../rules/shortlist/shortlist { Shortlist }
import ../rules/shortlist/totals { Excess }
import ../state
import ../words
import ./editor
import ./parts { ExcessBar, MarkBadge, Named }
import ./settings { Settings }

pub view Shortlisting() {
  <div class="stack">
    <Settings/>
    <section class="panel" id="shortlist">
      <h2>
        "Shortlist"
        <small>
          "Lowest total first. A total is the cost, plus each other figure times its rate."
        </small>
      </h2>
      if state.shortlist is some(list) {
        <Ranking list={list}/>
      } else {
        <p class="muted">"Give all three rates, and the concepts will be ranked and marked."</p>
      }
    </section>
  </div>
}

view Ranking(list: Shortlist) {
  live excesses = list.excesses()
  live span = Excess {
    least: min(@excesses.map(it => it.least).min() else 0, 0),
    most: @excesses.map(it => it.most).max() else 0,
  }

  if list.running.is_empty() {
    <p class="muted">"No concept is in the running."</p>
  } else {
    <WhatToTest list={list}/>
  }
  <ol>
    for at, concept in list.running {
      <Row list={list} concept={concept} excess={@excesses.get(at - 1)} span={@span}/>
    }
  </ol>
  <small class="muted">
    "One concept outranks another if its total is lower for all figures and rates within their "
    "ranges. One is safe if it surely meets every requirement. Being outranked drops nothing."
  </small>
}

view WhatToTest(list: Shortlist) {
  live advice = advise(list)

  <div id="what-to-test">
    <Icon name={icons.flask_conical}/>
    match @advice {
      :test(chosen) => {
        <hgroup>
          <h3>{words.test_title(chosen.concept, chosen.measure)}</h3>
          <p class="muted">{words.why_widest(chosen, list.terms.rates)}</p>
        </hgroup>
        <button class="primary" on.click={editor.enter_result(chosen.concept, chosen.measure)}>
          "Enter the result"
        </button>
      }
      :may_change(threat) => <hgroup>
        <h3>"A result may still change the shortlist"</h3>
        <p class="muted">
          "{threat.rival.name} could beat {threat.concept.name}, "
          "which would then be out of the running."
        </p>
      </hgroup>
      :settled => <hgroup>
        <h3>"The shortlist is settled"</h3>
        <p class="muted">"No concept is undecided, so there's nothing to test for it."</p>
      </hgroup>
      :beyond_tests => <hgroup>
        <h3>"Tests can't settle the shortlist"</h3>
        <p class="muted">"What's left takes narrower rates, or is a tie."</p>
      </hgroup>
    }
  </div>
}

// The first row has no excess, since the others are measured from it.
view Row(list: Shortlist, concept: Concept, excess: Excess?, span: Excess) {
  <li class="ranked" id="ranked-{concept.id}">
    <h3>
      <Named concept={concept}/>
      if list.mark(concept) is some(mark) { <MarkBadge mark={mark}/> }
    </h3>
    if excess is some(above) {
      <ExcessBar id={concept.id} excess={above} span={span}/>
      <p class="excess">{words.excess(above)}</p>
    } else {
      <p class="first muted">
        "Lowest at the middle of every range. The rest are measured from it."
      </p>
    }
    if doubts_about(concept, list) is some(doubts) {
      <ul class="reasons muted">
        for reason in words.why_undecided(doubts) { <li>{reason}</li> }
      </ul>
    }
  </li>
}
