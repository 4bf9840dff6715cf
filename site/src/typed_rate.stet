// What's in a rate's two fields.
import ./rules/figures { Amount, Range }
import ./typed_range { read_range, why_not_a_range }
import ./words

// An end is none until it's typed in. Till then it follows the saved rate, even as another tab
// changes that, which is why each method is given `saved`.
pub data TypedRate { low: Text? = none, high: Text? = none, is_refused: Bool = false }

pub fn TypedRate.low_text(self, saved: Range?) -> Text { @low else written(saved?.best) }

pub fn TypedRate.high_text(self, saved: Range?) -> Text { @high else written(saved?.worst) }

// A rate is in dollars, so it's written as a cost is: 0.50, and not 0.5.
fn written(end: Amount?) -> Text { end.map(dollars => words.number(:cost, dollars)) else "" }

pub fn TypedRate.differs_from(self, saved: Range?) -> Bool {
  @low_text(saved) != written(saved?.best) or @high_text(saved) != written(saved?.worst)
}

pub fn TypedRate.range(self, saved: Range?) -> Range? {
  read_range(@low_text(saved), @high_text(saved))
}

// A rate is checked as a figure is, except that leaving both ends blank clears it.
pub fn TypedRate.problem(self, saved: Range?) -> Text? {
  spec are_both_blank = @low_text(saved).is_blank() and @high_text(saved).is_blank()
  claim (result is none) == (@range(saved) is not none or are_both_blank)

  (low, high) = (@low_text(saved), @high_text(saved))
  if low.is_blank() and high.is_blank() { return none }
  why_not_a_range(
    low,
    high,
    "Give a low and a high end, which can be the same, or clear both.",
    "The low end can't be above the high end.",
  )
}
