// Short ways for tests to write figures and boards.
import ./board { Board }
import ./concept { Estimate, Stage }
import ./figures { Amount, Figures, Hundredths, Range, read_amount }

fn amount(text: Str) -> Amount { read_amount(text) else panic("not an amount") }

// Reads "70-80", or "70" for an exact figure.
pub fn range(text: Str) -> Range {
  (best, worst) = text.cut('-')
  Range { best: amount(best), worst: amount(worst else best) }
}

// Reads temperature, noise, weight and cost, as in "70-80 30 50-60 5".
pub fn ranges(text: Str) -> Figures {
  [temperature, noise, weight, cost] =
    text.words().list().map(word => range(word)) else panic("not four ranges")
  Figures { temperature, noise, weight, cost }
}

// Generated figures have few values, so that they often tie and overlap.
pub type Small = Int where 0 <= it <= 3
pub data SmallRange { best: Small, width: Small }

pub data SmallFigures {
  temperature: SmallRange,
  noise: SmallRange,
  weight: SmallRange,
  cost: SmallRange,
}

fn SmallRange.range(self) -> Range {
  Range { best: Hundredths.units(@best), worst: Hundredths.units(@best + @width) }
}

pub fn SmallFigures.figures(self) -> Figures {
  Figures {
    temperature: @temperature.range(),
    noise: @noise.range(),
    weight: @weight.range(),
    cost: @cost.range(),
  }
}

// The concepts are sketches, and are named "A", "B" and so on.
pub fn board_of(figures: [Str]) -> Board {
  var board = Board()
  for index, text in figures {
    board.add("{Char(u8(65 + index))}", "", Estimate { stage: :sketched, figures: ranges(text) })
  }

  board
}

pub fn set_rates(edit board: Board, temperature: Str, noise: Str, weight: Str) {
  board.set_rate(:temperature, range(temperature))
  board.set_rate(:noise, range(noise))
  board.set_rate(:weight, range(weight))
}

// Four trade-offs with one place between them. Piezo has the lowest total, but may be too hot.
pub fn four_survivors() -> Board {
  var board = Board()
  for (name, stage, figures) in [
    ("Pipes", Stage.measured, "80-82 39 92 9-10"),
    ("Chamber", Stage.simulated, "74-76 37 100 14"),
    ("Piezo", Stage.sketched, "86-90 30 60 10"),
    ("Blowers", Stage.measured, "77 41 110 13"),
  ] {
    board.add(name, "", Estimate { stage, figures: ranges(figures) })
  }

  board.set_limit(:temperature, 88)
  set_rates(edit board, "0.40-0.60", "1", "0.10")
  board
}

// The page wrote this before it had a shortlist. A is ready, and beats B.
pub const old_file =
  `{"concepts":[[0,{"id":0,"name":"A","note":"","estimate":{"stage":"measured","figures":{`
    + `"temperature":{"best":80.00,"worst":82.00},"noise":{"best":1.00,"worst":1.00},`
    + `"weight":{"best":1.00,"worst":1.00},"cost":{"best":1.00,"worst":1.00}}},`
    + `"earlier":[],"status":"in_play"}],`
    + `[1,{"id":1,"name":"B","note":"","estimate":{"stage":"sketched","figures":{`
    + `"temperature":{"best":85.00,"worst":90.00},"noise":{"best":1.00,"worst":1.00},`
    + `"weight":{"best":1.00,"worst":1.00},"cost":{"best":1.00,"worst":1.00}}},`
    + `"earlier":[],"status":"in_play"}]],`
    + `"requirements":{"temperature":88.00},"order":[],"next_id":2}`
