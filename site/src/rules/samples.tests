// Short ways for tests to write figures and boards.
import ./board { Board }
import ./concept { Estimate }
import ./figures { Amount, Figures, Hundredths, Range, read_amount }

fn amount(text: Str) -> Amount { read_amount(text) else panic("not an amount") }

// Reads "70-80", or "70" for an exact figure.
pub fn range(text: Str) -> Range {
  (best, worst) = text.cut('-')
  Range { best: amount(best), worst: amount(worst else best) }
}

// Reads temperature, noise, weight and cost, as in "70-80 30 50-60 5".
pub fn ranges(text: Str) -> Figures {
  [temperature, noise, weight, cost] =
    text.words().list().map(word => range(word)) else panic("not four ranges")
  Figures { temperature, noise, weight, cost }
}

// Generated figures have few values, so that they often tie and overlap.
pub type Small = Int where 0 <= it <= 3
pub data SmallRange { best: Small, width: Small }

pub data SmallFigures {
  temperature: SmallRange,
  noise: SmallRange,
  weight: SmallRange,
  cost: SmallRange,
}

fn SmallRange.range(self) -> Range {
  Range { best: Hundredths.units(@best), worst: Hundredths.units(@best + @width) }
}

pub fn SmallFigures.figures(self) -> Figures {
  Figures {
    temperature: @temperature.range(),
    noise: @noise.range(),
    weight: @weight.range(),
    cost: @cost.range(),
  }
}

// The concepts are sketches, and are named "A", "B" and so on.
pub fn board_of(figures: [Str]) -> Board {
  var board = Board()
  for index, text in figures {
    board.add("{Char(u8(65 + index))}", "", Estimate { stage: :sketched, figures: ranges(text) })
  }

  board
}
