// The shortlist's settings: what each measure is worth in dollars, and how many can be built.
import json { Json }
import ../figures { Measure, Range }

pub type Places = Int where 1 <= it <= 99, "must be from 1 to 99"

pub fn read_places(typed: Str) -> Places? { Places.of(try typed.trim().to_int()) }

// Cost has no rate, since it's already in dollars.
pub table Rate | measure: Measure | per: Str {
  temperature  | :temperature     | "°C"
  noise        | :noise           | "dBA"
  weight       | :weight          | "gram"
}

// A rate runs from its range's `best` up to its `worst`.
pub data Rates is Json { temperature: Range? = none, noise: Range? = none, weight: Range? = none }

pub fn Rates.range(self, rate: Rate) -> Range? {
  match rate {
    :temperature => @temperature
    :noise => @noise
    :weight => @weight
  }
}

pub fn Rates.set(edit self, rate: Rate, range: Range?) {
  claim every r: Rate {
    @range(r) == if r == rate { range } else { (old self).range(r) }
  }

  match rate {
    :temperature => @temperature = range
    :noise => @noise = range
    :weight => @weight = range
  }
}

// The rates, once all three are set.
pub data CompleteRates { temperature: Range, noise: Range, weight: Range }

pub fn CompleteRates.of(rates: Rates) -> CompleteRates? {
  claim (result is none) == any r: Rate { rates.range(r) is none }
  claim if result is some(complete) {
    every r: Rate { rates.range(r) == complete.range(r.measure) }
  }

  CompleteRates {
    temperature: try rates.temperature,
    noise: try rates.noise,
    weight: try rates.weight,
  }
}

// A dollar of cost is worth just a dollar.
pub fn CompleteRates.range(self, measure: Measure) -> Range {
  match measure {
    :temperature => @temperature
    :noise => @noise
    :weight => @weight
    :cost => Range.exactly(1)
  }
}

expect ["1", " 99 ", "0", "100", "1.5", "-1", ""].map(read_places)
  == [1, 99, none, none, none, none, none]
