// How figures and findings are put into words.
import ./rules/board { Board }
import ./rules/concept { Concept }
import ./rules/contests { Contest }
import ./rules/figures { Hundredths, Measure, Range }
import ./rules/next_test { Outcome, Trial }
import ./rules/shortlist/advice { Candidate }
import ./rules/shortlist/doubts { Doubts, Remedy }
import ./rules/shortlist/rates { CompleteRates }
import ./rules/shortlist/totals { Excess }
import ./rules/standing { Standing }

pub const amount_rule = "a number from 0 to 99999 with up to two decimals, such as 12.75"

// Concepts are lettered A to Z, then A2 to Z2, and so on.
pub fn letter(id: Int) -> Text {
  initial = Char(u8(Int('A') + id % 26))
  if id < 26 { "{initial}" } else { "{initial}{id / 26 + 1}" }
}

pub fn number(measure: Measure, value: Hundredths) -> Text {
  has_cents = measure == :cost and value.units % 100 != 0
  if has_cents { value.text() } else { value.text().without_trailing_zeros() }
}

fn with_unit(measure: Measure, text: Str) -> Text {
  if measure == :cost { "{measure.unit}{text}" } else { "{text} {measure.unit}" }
}

pub fn amount(measure: Measure, value: Hundredths) -> Text {
  with_unit(measure, number(measure, value))
}

pub fn range(measure: Measure, ends: Range) -> Text {
  if not ends.is_uncertain() { return amount(measure, ends.best) }
  with_unit(measure, "{number(measure, ends.best)}–{number(measure, ends.worst)}")
}

pub fn list(items: [Text]) -> Text {
  last = items.last() else return ""
  if items.size == 1 { last } else { "{items[..items.size - 1].join(", ")} and {last}" }
}

pub fn measures(some_measures: [Measure]) -> Text { list(some_measures.map(it => "{it.name}")) }

// The reasons for a concept's verdict, a sentence for each.
pub fn findings(standing: Standing, board: Board) -> List<Text> {
  var sentences = List<Text>()
  match standing.concept.status {
    :dropped(rival) =>
      return ["Dropped for {board.concepts.get(rival)?.name else panic("no rival")}."]
    :reopened(rival_name) => sentences.push("Reopened by a change to {rival_name}.")
    :in_play => {}
  }

  if not standing.missed.is_empty() {
    sentences.push("Over the limit on {measures(standing.missed)}, even at best.")
  }

  if standing.beaten_by is some(rival) { sentences.push("Beaten by {rival.name}.") }
  if standing.verdict().is_in_running and not standing.at_risk.is_empty() {
    sentences.push("May go over on {measures(standing.at_risk)}.")
  }

  sentences
}

pub fn why_open(contest: Contest) -> Text {
  others = contest.open.filter(measure => measure != contest.key_measure)
  rest = if others.is_empty() { "" } else { ", and also by {measures(others)}" }
  "Kept open by the {contest.key_measure.name} of {contest.key_concept().name}{rest}."
}

pub fn test_title(concept: Concept, measure: Measure) -> Text {
  "{concept.estimate.stage.next_test} the {measure.name} of {concept.name}"
}

pub fn why_test(trial: Trial) -> Text {
  contests = trial.contests.with_noun("contest", "contests")
  stake = if trial.contests > 0 { "keeps {contests} open" } else { "straddles the limit" }
  worth = if trial.payoff() > 0 {
    "On average, this test rules out {Hundredths.units(trial.payoff())} concepts."
  } else {
    "This test alone is unlikely to rule anything out."
  }

  "Its range of {range(trial.measure, trial.range())} {stake}. {worth}"
}

pub fn outcome(measure: Measure, possible: Outcome) -> Text {
  (from, up_to) = (amount(measure, possible.results.best), amount(measure, possible.results.worst))
  match possible.consequence {
    :beats(rival) => "At {up_to} or less, it beats {rival.name}"
    :loses_to(rival) => "At {from} or more, it loses to {rival.name}"
    :misses => "At {from} or more, it's over the limit"
  }
}

// No outcome is certain or impossible, so rounding mustn't make one look so.
pub fn chance(percent: Int) -> Text {
  if percent == 0 { "<1%" } else if percent == 100 { ">99%" } else { "{percent}%" }
}

// What to do once there's no test to recommend.
pub fn conclusion(standings: [Standing]) -> Text {
  if standings.is_empty() {
    return "Add a few concepts, and the best test to run will show here."
  }

  ready = standings.filter(it => it.verdict() == :ready).map(it => it.concept.name)
  unmeasured = standings.filter(it => it.verdict() == :contender).map(it => it.concept.name)
  if ready.is_empty() and unmeasured.is_empty() {
    return "No concept can meet the requirements. Relax one, or sketch a new idea."
  }

  var text = "No result within these ranges would rule anything out."
  if not ready.is_empty() { text.add(" Ready to prototype: {list(ready)}.") }
  if not unmeasured.is_empty() { text.add(" Still to be measured: {list(unmeasured)}.") }
  text
}

// A row's total, beside the first row's. No later row is surely lower.
pub fn excess(above: Excess) -> Text {
  (least, most) = (amount(:cost, above.least.abs()), amount(:cost, above.most))
  if above.least < 0 { return "From {least} less to {most} more" }
  if above.most == 0 { return "The same total" }
  if above.least == above.most { "{most} more" } else { "{least} to {most} more" }
}

// The reasons that a concept is undecided, a sentence for each.
pub fn why_undecided(doubts: Doubts) -> List<Text> {
  var sentences = List<Text>()
  if not doubts.may_miss.is_empty() {
    limits = if doubts.may_miss.size == 1 { "limit" } else { "limits" }
    sentences.push("May miss the {measures(doubts.may_miss)} {limits}.")
  }

  above = doubts.unsafe_above.map(it => it.name)
  if not above.is_empty() {
    verb = if above.size == 1 { "isn't" } else { "aren't" }
    sentences.push("Outranked by {list(above)}, which {verb} safe.")
  }

  for remedy in Remedy.all {
    rivals = doubts.rivals.filter(it => it.remedy == remedy).map(it => it.concept.name)
    if rivals.is_empty() { continue }
    (noun, which) = if rivals.size == 1 { ("rival", "this") } else { ("rivals", "these") }
    outlook = match remedy {
      :results => "Results could settle {which}."
      :narrower_rates => "Results can't settle {which}: it takes narrower rates."
      :none_for_a_tie => "Results can't settle {which}: it's a tie."
    }

    sentences.push("Close {noun}: {list(rivals)}. {outlook}")
  }

  sentences
}

pub fn why_widest(chosen: Candidate, rates: CompleteRates) -> Text {
  (ends, worth) = (range(chosen.measure, chosen.range()), amount(:cost, chosen.dollars(rates)))
  "Its range of {ends} is worth up to {worth}. No figure that keeps the shortlist open is worth more."
}

expect excess(Excess { least: 123_456.5, most: 123_456.5 }) == "$123456.50 more"
expect [0, 1, 99, 100].map(chance) == ["<1%", "1%", "99%", ">99%"]
expect [0, 25, 26, 53].map(letter) == ["A", "Z", "A2", "B3"]
expect range(:cost, Range { best: 9.4, worst: 10 }) == "$9.40–10"
expect range(:noise, Range { best: 40.5, worst: 40.5 }) == "40.5 dBA"
expect measures([:noise, :weight, :cost]) == "noise, weight and cost"
