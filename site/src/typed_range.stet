// A range as it's typed, in two fields.
import ./rules/figures { Measure, Range, read_amount }
import ./words

pub data TypedRange { best: Text = "", worst: Text = "" }

pub fn TypedRange.of(measure: Measure, range: Range) -> TypedRange {
  TypedRange { best: words.number(measure, range.best), worst: words.number(measure, range.worst) }
}

pub fn TypedRange.range(self) -> Range? {
  claim if read_amount(@best) is some(low) and read_amount(@worst) is some(high) and low <= high {
    result is some(range) and range.best == low and range.worst == high
  } else {
    result is none
  }

  (best, worst) = (try read_amount(@best), try read_amount(@worst))
  if best <= worst { Range { best, worst } } else { none }
}

pub fn TypedRange.problem(self) -> Text? {
  @explain(
    "Give a best and a worst case. They can be the same.",
    "Lower is better, so the best case can't be above the worst.",
  )
}

// A rate is checked as a figure is, except that leaving both ends blank clears it.
pub fn TypedRange.rate_problem(self) -> Text? {
  claim (result is none) == (@range() is not none or (@best.is_blank() and @worst.is_blank()))

  if @best.is_blank() and @worst.is_blank() { return none }
  @explain(
    "Give a low and a high end, which can be the same, or clear both.",
    "The low end can't be above the high end.",
  )
}

fn TypedRange.explain(self, if_blank: Text, if_reversed: Text) -> Text? {
  if @range() is not none { return none }
  if @best.is_blank() or @worst.is_blank() { return if_blank }
  if read_amount(@best) is none or read_amount(@worst) is none {
    return "Each must be {words.amount_rule}."
  }

  if_reversed
}
