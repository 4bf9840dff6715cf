// A concept's total is its cost, plus each other figure times its rate. Totals are counted in
// hundredths of a cent, so they're exact.
import ../figures { Amount, Figures, Hundredths, Measure, Range }
import ./rates { Rate, Rates }

// The rates, once all three are set.
pub data Prices { temperature: Range, noise: Range, weight: Range }

pub fn Prices.of(rates: Rates) -> Prices? {
  claim (result is none) == any r: Rate { rates.range(r) is none }
  claim if result is some(prices) {
    every r: Rate { rates.range(r) == prices.range(r.measure) }
  }

  Prices { temperature: try rates.temperature, noise: try rates.noise, weight: try rates.weight }
}

pub fn Prices.range(self, measure: Measure) -> Range {
  match measure {
    :temperature => @temperature
    :noise => @noise
    :weight => @weight
    :cost => Range.exactly(1)
  }
}

// What a concept's figures, and the rates, might turn out to be.
pub spec data TrueFigures { temperature: Amount, noise: Amount, weight: Amount, cost: Amount }
pub spec data TrueRates { temperature: Amount, noise: Amount, weight: Amount }

pub spec fn TrueFigures.is_within(self, figures: Figures) -> Bool {
  figures.temperature.has(@temperature)
    and figures.noise.has(@noise)
    and figures.weight.has(@weight)
    and figures.cost.has(@cost)
}

pub spec fn TrueRates.is_within(self, prices: Prices) -> Bool {
  prices.temperature.has(@temperature) and prices.noise.has(@noise) and prices.weight.has(@weight)
}

pub spec fn TrueFigures.total(self, rates: TrueRates) -> Int {
  100 * @cost.units
    + @temperature.units * rates.temperature.units
    + @noise.units * rates.noise.units
    + @weight.units * rates.weight.units
}

// The most by which our total could exceed theirs, with the same rates for both.
pub fn most_excess(ours: Figures, theirs: Figures, prices: Prices) -> Int {
  Measure.all.sum(m => most_excess_on(ours.range(m), theirs.range(m), prices.range(m)))
}

fn most_excess_on(ours: Range, theirs: Range, price: Range) -> Int {
  gap = ours.worst.units - theirs.best.units
  gap * if gap > 0 { price.worst.units } else { price.best.units }
}

pub fn outranks(ours: Figures, theirs: Figures, prices: Prices) -> Bool {
  most_excess(ours, theirs, prices) < 0
}

// However things turn out, our total exceeds theirs by no more than that.
pub proof fn excess_is_bounded(
  ours: Figures,
  theirs: Figures,
  prices: Prices,
  a: TrueFigures,
  b: TrueFigures,
  rates: TrueRates,
) {
  require a.is_within(ours) and b.is_within(theirs) and rates.is_within(prices)
  claim a.total(rates) - b.total(rates) <= most_excess(ours, theirs, prices)

  is_bounded_on(
    ours.temperature, theirs.temperature, prices.temperature, a.temperature, b.temperature,
    rates.temperature,
  )
  is_bounded_on(ours.noise, theirs.noise, prices.noise, a.noise, b.noise, rates.noise)
  is_bounded_on(ours.weight, theirs.weight, prices.weight, a.weight, b.weight, rates.weight)
}

proof fn is_bounded_on(
  ours: Range,
  theirs: Range,
  price: Range,
  a: Amount,
  b: Amount,
  rate: Amount,
) {
  require ours.has(a) and theirs.has(b) and price.has(rate)
  claim a.units * rate.units - b.units * rate.units <= most_excess_on(ours, theirs, price)
}

// It exceeds theirs by just that much if we're at our worst, they're at their best, and each rate
// is at the end that favors them.
pub proof fn excess_is_reached(ours: Figures, theirs: Figures, prices: Prices) {
  spec a = TrueFigures {
    temperature: ours.temperature.worst,
    noise: ours.noise.worst,
    weight: ours.weight.worst,
    cost: ours.cost.worst,
  }

  spec b = TrueFigures {
    temperature: theirs.temperature.best,
    noise: theirs.noise.best,
    weight: theirs.weight.best,
    cost: theirs.cost.best,
  }

  spec rates = TrueRates {
    temperature: if a.temperature > b.temperature {
      prices.temperature.worst
    } else {
      prices.temperature.best
    },
    noise: if a.noise > b.noise { prices.noise.worst } else { prices.noise.best },
    weight: if a.weight > b.weight { prices.weight.worst } else { prices.weight.best },
  }

  claim a.is_within(ours) and b.is_within(theirs) and rates.is_within(prices)
  claim a.total(rates) - b.total(rates) == most_excess(ours, theirs, prices)
}

// So one concept outranks another exactly when its total is lower, however things turn out.
pub proof fn outranking_is_exact(ours: Figures, theirs: Figures, prices: Prices) {
  claim outranks(ours, theirs, prices) == every a: TrueFigures {
    every b: TrueFigures {
      every rates: TrueRates {
        if a.is_within(ours) and b.is_within(theirs) and rates.is_within(prices) {
          a.total(rates) < b.total(rates)
        }
      }
    }
  }

  excess_is_reached(ours, theirs, prices)
  prove every a: TrueFigures {
    every b: TrueFigures {
      every rates: TrueRates {
        if a.is_within(ours) and b.is_within(theirs) and rates.is_within(prices) {
          a.total(rates) - b.total(rates) <= most_excess(ours, theirs, prices)
        }
      }
    }
  } by {
    excess_is_bounded(ours, theirs, prices, a, b, rates)
  }
}

// The least and the most by which one total could exceed another, rounded outward to the cent.
pub data Excess { least: Hundredths, most: Hundredths }

pub fn excess(ours: Figures, theirs: Figures, prices: Prices) -> Excess {
  claim 0 <= 100 * result.most.units - most_excess(ours, theirs, prices) < 100
  claim 0 <= -most_excess(theirs, ours, prices) - 100 * result.least.units < 100

  Excess {
    least: Hundredths.units(-most_excess(theirs, ours, prices).ceil_div(100)),
    most: Hundredths.units(most_excess(ours, theirs, prices).ceil_div(100)),
  }
}

// Four times the total at the middle of every range and rate, which keeps it a whole number.
pub fn middle_total(figures: Figures, prices: Prices) -> Int {
  claim result
    == 200 * twice_middle(figures.cost)
      + twice_middle(figures.temperature) * twice_middle(prices.temperature)
      + twice_middle(figures.noise) * twice_middle(prices.noise)
      + twice_middle(figures.weight) * twice_middle(prices.weight)

  Measure.all.sum(m => {
    (figure, price) = (figures.range(m), prices.range(m))
    (figure.best.units + figure.worst.units) * (price.best.units + price.worst.units)
  })
}

spec fn twice_middle(range: Range) -> Int { 2 * range.best.units + range.width() }

// No concept is listed above one that outranks it.
pub proof fn outranking_keeps_order(ours: Figures, theirs: Figures, prices: Prices) {
  claim if outranks(ours, theirs, prices) {
    middle_total(ours, prices) < middle_total(theirs, prices)
  }

  middle_is_bounded_on(ours.temperature, theirs.temperature, prices.temperature)
  middle_is_bounded_on(ours.noise, theirs.noise, prices.noise)
  middle_is_bounded_on(ours.weight, theirs.weight, prices.weight)
}

proof fn middle_is_bounded_on(ours: Range, theirs: Range, price: Range) {
  claim twice_middle(ours) * twice_middle(price) - twice_middle(theirs) * twice_middle(price)
    <= 4 * most_excess_on(ours, theirs, price)
}

// No results within the ranges do more for us than our best case against their worst.
pub proof fn best_case_is_best(
  ours: Figures,
  theirs: Figures,
  prices: Prices,
  a: Figures,
  b: Figures,
) {
  require a.is_within(ours) and b.is_within(theirs)
  claim most_excess(ours.at_best(), theirs.at_worst(), prices) <= most_excess(a, b, prices)

  prove every m: Measure {
    most_excess_on(ours.at_best().range(m), theirs.at_worst().range(m), prices.range(m))
      <= most_excess_on(a.range(m), b.range(m), prices.range(m))
  }
}

// No results within the ranges undo an outranking.
pub proof fn outranking_lasts(
  ours: Figures,
  theirs: Figures,
  prices: Prices,
  a: Figures,
  b: Figures,
) {
  claim if a.is_within(ours) and b.is_within(theirs) and outranks(ours, theirs, prices) {
    outranks(a, b, prices)
  }

  prove every m: Measure {
    if a.is_within(ours) and b.is_within(theirs) {
      most_excess_on(a.range(m), b.range(m), prices.range(m))
        <= most_excess_on(ours.range(m), theirs.range(m), prices.range(m))
    }
  }
}

pub proof fn outranking_is_transitive(a: Figures, b: Figures, c: Figures, prices: Prices) {
  claim if outranks(a, b, prices) and outranks(b, c, prices) { outranks(a, c, prices) }

  prove every m: Measure {
    most_excess_on(a.range(m), c.range(m), prices.range(m))
      <= most_excess_on(a.range(m), b.range(m), prices.range(m))
        + most_excess_on(b.range(m), c.range(m), prices.range(m))
  }
}
