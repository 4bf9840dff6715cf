// The shortlist, compared with a model that tries every corner of the figures and rates. A total is
// linear in each of them, so its extremes are at those corners.
import random
import ../../words
import ../board { Board }
import ../concept { Concept, Estimate }
import ../figures { Figures, Hundredths, Measure, Range }
import ../standing { in_running, standings }
import ./advice { Advice, Candidate, Threat, advise }
import ./doubts { doubts_about }
import ./rates { Rate }
import ./shortlist { Mark, Shortlist }

// A corner has a value for each measure, in hundredths.
fn corners(ranges: [Range]) -> List<List<Int>> {
  var found: List<List<Int>> = [[]]
  for range in ranges {
    found = found.flat_map(
      start => Set.of([range.best.units, range.worst.units]).keys().map(end => start + [end])
    )
  }

  found
}

fn ranges_of(concept: Concept) -> List<Range> { Measure.all.map(m => concept.figures().range(m)) }

fn total(figures: [Int], rates: [Int]) -> Int {
  100 * figures[3] + [0, 1, 2].sum(at => figures[at] * rates[at])
}

data Model { board: Board, running: List<Concept>, rates: List<Range> }

// For each corner of the two concepts' figures, how far ours is above theirs at each corner of the
// rates.
fn Model.gaps(self, ours: Concept, theirs: Concept) -> List<List<Int>> {
  (all_rates, all_theirs) = (corners(@rates), corners(ranges_of(theirs)))
  corners(ranges_of(ours))
    .flat_map(a => all_theirs.map(b => all_rates.map(rates => total(a, rates) - total(b, rates))))
}

fn Model.outranks(self, ours: Concept, theirs: Concept) -> Bool {
  @gaps(ours, theirs).all(gaps => gaps.all(gap => gap < 0))
}

fn Model.may_miss(self, concept: Concept) -> List<Measure> {
  Measure.all.filter(
    m => @board.requirements.limit(m) is some(limit) and concept.figures().range(m).worst > limit
  )
}

fn Model.is_safe(self, concept: Concept) -> Bool { @may_miss(concept).is_empty() }

fn Model.mark(self, concept: Concept) -> Text {
  passed = @running.count(it => @outranks(concept, it))
  above = @running.count(it => @is_safe(it) and @outranks(it, concept))
  if @is_safe(concept) and passed >= @running.size - @board.places { return "shortlisted" }
  if above >= @board.places { "in_reserve" } else { "undecided" }
}

fn Model.remedy(self, ours: Concept, theirs: Concept) -> Text {
  all = @gaps(ours, theirs)
  if all.any(gaps => gaps.all(gap => gap < 0) or gaps.all(gap => gap > 0)) { return "results" }
  if all.all(gaps => gaps.all(gap => gap == 0)) { "none_for_a_tie" } else { "narrower_rates" }
}

fn could_beat(rival: Concept, concept: Concept) -> Bool {
  rival != concept
    and corners(ranges_of(rival)).any(
      a => corners(ranges_of(concept)).any(b => a != b and [0, 1, 2, 3].all(at => a[at] <= b[at]))
    )
}

// The middle is the average of the corners.
fn Model.middle(self, concept: Concept) -> Int {
  all = corners(ranges_of(concept)).flat_map(it => corners(@rates).map(rates => total(it, rates)))
  all.sum() * (128 / all.size)
}

fn Model.dollars(self, concept: Concept, measure: Measure) -> Int {
  range = concept.figures().range(measure)
  (range.worst.units - range.best.units) * (@rates.get(Int(measure))?.worst.units else 100)
}

// The values are few and often exact, so that ties and trade-offs are common.
fn drawn_range(edit rng: random.Rng, step: Int, doubt: Int) -> Range {
  (best, width) = (rng.below(4), if rng.below(4) < doubt { 1 + rng.below(2) } else { 0 })
  Range { best: Hundredths.units(step * best), worst: Hundredths.units(step * (best + width)) }
}

fn drawn_board(seed: Int) -> Board {
  var rng = random.new(seed), board = Board()
  (step, doubt) = ([1, 100][rng.below(2)], rng.below(3))
  for _ in 0..rng.below(9) {
    figures = Figures {
      temperature: drawn_range(edit rng, step, doubt),
      noise: drawn_range(edit rng, step, doubt),
      weight: drawn_range(edit rng, step, doubt),
      cost: drawn_range(edit rng, step, doubt),
    }

    board.add("", "", Estimate { stage: :sketched, figures })
  }

  for rate in Rate.all { board.set_rate(rate, drawn_range(edit rng, 50, doubt + 1)) }
  for m in Measure.all {
    if rng.below(2) == 0 { board.set_limit(m, Hundredths.units(3 * step)) }
  }

  board.set_places(1 + rng.below(3))
  board.arrange([5, 3, 1, 0, 2, 4])
  board
}

test "the list, its marks, its reasons and its test match the model's" (seed: u32) {
  set_time_limit(120s)
  for offset in 0..10 { compare_with_model(drawn_board(10 * Int(seed) + offset)) }
}

fn compare_with_model(board: Board) {
  list = Shortlist.of(board) else panic("no rates")
  rates = Rate.all.filter_map(it => board.rates.range(it))
  model = Model { board, running: in_running(standings(board)), rates }
  order = model.running.sorted_by(it => it.id).sorted_by(it => model.middle(it))
  marks = Map.of(order, it => (it.id, model.mark(it)))
  expect list.running == order
  expect list.excesses().map(it => (it.least.units, it.most.units))
    == order[min(1, order.size)..].map(it => {
      gaps = model.gaps(it, order[0]).flat_map(all => all).sorted()
      (gaps[0].floor_div(100), gaps[gaps.size - 1].ceil_div(100))
    })

  var candidates = Set<(Int, Measure)>()
  for concept in order {
    expect "{list.marks[concept.id].name}" == marks[concept.id]
    expect (doubts_about(concept, list) is not none) == (marks[concept.id] == "undecided")
    doubts = doubts_about(concept, list) else continue
    rivals = order.filter(
      it => it != concept
        and marks[it.id] != "in_reserve"
        and not model.outranks(it, concept)
        and not model.outranks(concept, it)
    )
    expect doubts.may_miss == model.may_miss(concept)
    expect doubts.unsafe_above
      == order.filter(it => not model.is_safe(it) and model.outranks(it, concept))
    expect doubts.rivals.map(it => (it.concept.id, "{it.remedy.name}"))
      == rivals.map(it => (it.id, model.remedy(concept, it)))
    expect not words.why_undecided(doubts).is_empty()

    for m in model.may_miss(concept) { candidates.add((concept.id, m)) }
    for rival in rivals.filter(it => model.remedy(concept, it) == "results") {
      for m in Measure.all {
        candidates.add((concept.id, m))
        candidates.add((rival.id, m))
      }
    }
  }

  var expected = if marks.values().has("undecided") { Advice.beyond_tests } else { Advice.settled }
  for concept in order.filter(it => marks[it.id] != "in_reserve") {
    rival = order.first_where(it => could_beat(it, concept)) else continue
    expected = :may_change(Threat { concept, rival })
    break
  }

  var widest = -1
  for concept in order {
    for measure in Measure.all {
      if candidates.has((concept.id, measure)) and model.dollars(concept, measure) > widest {
        widest = model.dollars(concept, measure)
        expected = :test(Candidate { concept, measure })
      }
    }
  }

  expect advise(list) == expected
  if expected is :test(chosen) { expect chosen.range().is_uncertain() }
}

// A test may narrow a range to either end, or to any part of it, or leave it alone.
fn drawn_result(edit rng: random.Rng, range: Range) -> Range {
  best = range.best.units + rng.below(range.width() + 1)
  worst = best + rng.below(range.worst.units - best + 1)
  part = Range { best: Hundredths.units(best), worst: Hundredths.units(worst) }
  [Range.exactly(range.best), Range.exactly(range.worst), part, range][rng.below(4)]
}

fn with_drawn_results(edit rng: random.Rng, take board: Board) -> Board {
  for concept in board.in_order() {
    was = concept.figures()
    figures = Figures {
      temperature: drawn_result(edit rng, was.temperature),
      noise: drawn_result(edit rng, was.noise),
      weight: drawn_result(edit rng, was.weight),
      cost: drawn_result(edit rng, was.cost),
    }

    board.revise(concept.id, Estimate { ..concept.estimate, figures })
  }

  board
}

fn marks_above_reserve(board: Board) -> Map<Int, Mark> {
  var marks = copy (Shortlist.of(board) else panic("no rates")).marks
  marks.retain((_, mark) => mark != :in_reserve)
  marks
}

test "once testing is said to be over, no results change who is shortlisted or undecided" (
  seed: u32,
) {
  set_time_limit(120s)
  var rng = random.new(seed)
  for offset in 0..20 {
    board = drawn_board(20 * Int(seed) + offset)
    if advise(Shortlist.of(board) else panic("no rates")) is :settled | :beyond_tests {
      marks = marks_above_reserve(board)
      for _ in 0..20 {
        expect marks_above_reserve(with_drawn_results(edit rng, board)) == marks
      }
    }
  }
}
