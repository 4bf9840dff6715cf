// Where amounts fall along a bar or an axis.
import ./rules/board { Board }
import ./rules/figures { Amount, Hundredths, Measure, Range }

// `margin` is the percentage that's left clear at each end, so that no mark is cut off.
pub data Scale { span: Range, limit: Amount? = none, margin: F64 = 5.0 }

// The scale takes in all the ranges, and the limit too.
pub fn Scale.around(ranges: [Range], limit: Amount?) -> Scale {
  var ends: List<Amount> = ranges.map(it => it.best) + ranges.map(it => it.worst)
  if limit is some(most) { ends.push(most) }
  Scale { span: Range { best: ends.min() else 0, worst: ends.max() else 0 }, limit }
}

// Every card uses the same scale for a measure, so that their bars can be compared by eye.
pub fn Scale.across(board: Board, measure: Measure) -> Scale {
  ranges = board.concepts.map((_, concept) => concept.figures().range(measure))
  Scale.around(ranges, board.requirements.limit(measure))
}

pub fn Scale.percent(self, amount: Amount) -> F64 {
  percent_between(amount, @span.best, @span.worst, @margin)
}

pub fn percent_between(value: Hundredths, low: Hundredths, high: Hundredths, margin: F64) -> F64 {
  if low == high { return 50.0 }
  margin + (100.0 - 2.0 * margin) * F64(value.units - low.units) / F64(high.units - low.units)
}

// Up to eight round amounts to label an axis with.
pub fn Scale.ticks(self) -> List<Amount> {
  step = round_step(@span.width().ceil_div(7))
  var ticks = List<Amount>()
  for multiple in @span.best.units.ceil_div(step)..=@span.worst.units / step {
    ticks.push(Hundredths.units(multiple * step))
  }

  ticks
}

// The first of 1, 2, 5, 10, 20, 50 and so on that's large enough.
fn round_step(least: Int) -> Int {
  var power = 1
  loop {
    if [power, 2 * power, 5 * power].first_where(step => step >= least) is some(step) {
      return step
    }

    power *= 10
  }
}

expect Scale { span: Range { best: 74, worst: 96 } }.ticks() == [75, 80, 85, 90, 95]
expect Scale { span: Range.exactly(3.21) }.ticks() == [3.21]
expect Scale.around([Range { best: 10, worst: 20 }], 30).percent(20) == 50.0
expect Scale.around([Range { best: 10, worst: 20 }], none).percent(20) == 95.0
expect Scale.around([], none).percent(0) == 50.0
