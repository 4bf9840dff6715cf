// What's known of a concept: a range for each of four measures. Lower is better on all of them.
import json { Json }

pub table Measure | label: Str    | unit: Str {
  temperature     | "Temperature" | "°C"
  noise           | "Noise"       | "dBA"
  weight          | "Weight"      | "g"
  cost            | "Cost"        | "$"
}

// Amounts are exact, since a tie between two of them can decide whether a concept is beaten.
pub type Hundredths = Decimal(2)
pub type Amount = Hundredths where 0 <= it <= 99_999, "must be from 0 to 99,999"

pub fn read_amount(typed: Str) -> Amount? { Amount.of(try Hundredths.read(typed.trim())) }

pub data Range is Json { best: Amount, worst: Amount } where best <= worst

pub fn Range.exactly(amount: Amount) -> Range { Range { best: amount, worst: amount } }

pub fn Range.has(self, amount: Amount) -> Bool { @best <= amount <= @worst }

pub fn Range.is_uncertain(self) -> Bool { @best < @worst }

// The width is in hundredths of the measure's unit.
pub fn Range.width(self) -> Int { @worst.units - @best.units }

pub data Figures is Json { temperature: Range, noise: Range, weight: Range, cost: Range }

pub fn Figures.range(self, measure: Measure) -> Range {
  match measure {
    :temperature => @temperature
    :noise => @noise
    :weight => @weight
    :cost => @cost
  }
}

// The figures as they'd be if a test found one of them exactly.
pub fn Figures.with_result(self, measure: Measure, amount: Amount) -> Figures {
  claim every m: Measure {
    result.range(m) == if m == measure { Range.exactly(amount) } else { @range(m) }
  }

  found = Range.exactly(amount)
  match measure {
    :temperature => Figures { ..self, temperature: found }
    :noise => Figures { ..self, noise: found }
    :weight => Figures { ..self, weight: found }
    :cost => Figures { ..self, cost: found }
  }
}

pub fn Figures.at_best(self) -> Figures {
  Figures {
    temperature: Range.exactly(@temperature.best),
    noise: Range.exactly(@noise.best),
    weight: Range.exactly(@weight.best),
    cost: Range.exactly(@cost.best),
  }
}

pub fn Figures.at_worst(self) -> Figures {
  Figures {
    temperature: Range.exactly(@temperature.worst),
    noise: Range.exactly(@noise.worst),
    weight: Range.exactly(@weight.worst),
    cost: Range.exactly(@cost.worst),
  }
}

// Whether these figures could come of narrowing the wider ones.
pub spec fn Figures.is_within(self, wider: Figures) -> Bool {
  every measure: Measure {
    wider.range(measure).has(@range(measure).best)
      and wider.range(measure).has(@range(measure).worst)
  }
}
