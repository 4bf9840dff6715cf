// A range as it's typed, in two fields. A rate's ends are read by the same two functions.
import ./rules/figures { Measure, Range, read_amount }
import ./words

pub fn read_range(low_text: Str, high_text: Str) -> Range? {
  claim if read_amount(low_text) is some(low)
      and read_amount(high_text) is some(high)
      and low <= high {
    result is some(range) and range.best == low and range.worst == high
  } else {
    result is none
  }

  (best, worst) = (try read_amount(low_text), try read_amount(high_text))
  if best <= worst { Range { best, worst } } else { none }
}

pub fn why_not_a_range(low_text: Str, high_text: Str, if_blank: Text, if_reversed: Text) -> Text? {
  if read_range(low_text, high_text) is not none { return none }
  if low_text.is_blank() or high_text.is_blank() { return if_blank }
  if read_amount(low_text) is none or read_amount(high_text) is none {
    return "Each must be {words.amount_rule}."
  }

  if_reversed
}

// One of a concept's figures, in the editor.
pub data TypedRange { best: Text = "", worst: Text = "" }

pub fn TypedRange.of(measure: Measure, range: Range) -> TypedRange {
  TypedRange { best: words.number(measure, range.best), worst: words.number(measure, range.worst) }
}

pub fn TypedRange.range(self) -> Range? { read_range(@best, @worst) }

pub fn TypedRange.problem(self) -> Text? {
  why_not_a_range(
    @best,
    @worst,
    "Give a best and a worst case. They can be the same.",
    "Lower is better, so the best case can't be above the worst.",
  )
}
