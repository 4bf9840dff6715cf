// A concept's total is its cost, plus each other figure times its rate. Totals are counted in
// hundredths of a cent, so they're exact.
import ../figures { Amount, Figures, Hundredths, Measure, Range }
import ./rates { CompleteRates }

// What a concept's figures, and the rates, might turn out to be.
pub spec data TrueFigures { temperature: Amount, noise: Amount, weight: Amount, cost: Amount }
pub spec data TrueRates { temperature: Amount, noise: Amount, weight: Amount }

pub spec fn TrueFigures.is_within(self, figures: Figures) -> Bool {
  figures.temperature.has(@temperature)
    and figures.noise.has(@noise)
    and figures.weight.has(@weight)
    and figures.cost.has(@cost)
}

pub spec fn TrueRates.is_within(self, rates: CompleteRates) -> Bool {
  rates.temperature.has(@temperature) and rates.noise.has(@noise) and rates.weight.has(@weight)
}

pub spec fn TrueFigures.total(self, true_rates: TrueRates) -> Int {
  100 * @cost.units
    + @temperature.units * true_rates.temperature.units
    + @noise.units * true_rates.noise.units
    + @weight.units * true_rates.weight.units
}

// The most by which our total could exceed theirs, with the same rates for both.
pub fn most_excess(ours: Figures, theirs: Figures, rates: CompleteRates) -> Int {
  Measure.all.sum(m => most_excess_on(ours.range(m), theirs.range(m), rates.range(m)))
}

fn most_excess_on(ours: Range, theirs: Range, rate: Range) -> Int {
  gap = ours.worst.units - theirs.best.units
  gap * if gap > 0 { rate.worst.units } else { rate.best.units }
}

pub fn outranks(ours: Figures, theirs: Figures, rates: CompleteRates) -> Bool {
  most_excess(ours, theirs, rates) < 0
}

// However things turn out, our total exceeds theirs by no more than that.
pub proof fn excess_is_bounded(
  ours: Figures,
  theirs: Figures,
  rates: CompleteRates,
  a: TrueFigures,
  b: TrueFigures,
  true_rates: TrueRates,
) {
  require a.is_within(ours) and b.is_within(theirs) and true_rates.is_within(rates)
  claim a.total(true_rates) - b.total(true_rates) <= most_excess(ours, theirs, rates)

  is_bounded_on(
    ours.temperature, theirs.temperature, rates.temperature, a.temperature, b.temperature,
    true_rates.temperature,
  )
  is_bounded_on(ours.noise, theirs.noise, rates.noise, a.noise, b.noise, true_rates.noise)
  is_bounded_on(ours.weight, theirs.weight, rates.weight, a.weight, b.weight, true_rates.weight)
}

proof fn is_bounded_on(
  ours: Range,
  theirs: Range,
  rate: Range,
  a: Amount,
  b: Amount,
  true_rate: Amount,
) {
  require ours.has(a) and theirs.has(b) and rate.has(true_rate)
  claim a.units * true_rate.units - b.units * true_rate.units <= most_excess_on(ours, theirs, rate)
}

// It exceeds theirs by just that much if we're at our worst, they're at their best, and each rate
// is at the end that favors them.
pub proof fn excess_is_reached(ours: Figures, theirs: Figures, rates: CompleteRates) {
  spec a = TrueFigures {
    temperature: ours.temperature.worst,
    noise: ours.noise.worst,
    weight: ours.weight.worst,
    cost: ours.cost.worst,
  }

  spec b = TrueFigures {
    temperature: theirs.temperature.best,
    noise: theirs.noise.best,
    weight: theirs.weight.best,
    cost: theirs.cost.best,
  }

  spec true_rates = TrueRates {
    temperature: if a.temperature > b.temperature {
      rates.temperature.worst
    } else {
      rates.temperature.best
    },
    noise: if a.noise > b.noise { rates.noise.worst } else { rates.noise.best },
    weight: if a.weight > b.weight { rates.weight.worst } else { rates.weight.best },
  }

  claim a.is_within(ours) and b.is_within(theirs) and true_rates.is_within(rates)
  claim a.total(true_rates) - b.total(true_rates) == most_excess(ours, theirs, rates)
}

// So one concept outranks another exactly when its total is lower, however things turn out.
pub proof fn outranking_is_exact(ours: Figures, theirs: Figures, rates: CompleteRates) {
  claim outranks(ours, theirs, rates) == every a: TrueFigures {
    every b: TrueFigures {
      every true_rates: TrueRates {
        if a.is_within(ours) and b.is_within(theirs) and true_rates.is_within(rates) {
          a.total(true_rates) < b.total(true_rates)
        }
      }
    }
  }

  excess_is_reached(ours, theirs, rates)
  prove every a: TrueFigures {
    every b: TrueFigures {
      every true_rates: TrueRates {
        if a.is_within(ours) and b.is_within(theirs) and true_rates.is_within(rates) {
          a.total(true_rates) - b.total(true_rates) <= most_excess(ours, theirs, rates)
        }
      }
    }
  } by {
    excess_is_bounded(ours, theirs, rates, a, b, true_rates)
  }
}

// The least and the most by which one total could exceed another, rounded outward to the cent.
pub data Excess { least: Hundredths, most: Hundredths }

pub fn excess(ours: Figures, theirs: Figures, rates: CompleteRates) -> Excess {
  claim 0 <= 100 * result.most.units - most_excess(ours, theirs, rates) < 100
  claim 0 <= -most_excess(theirs, ours, rates) - 100 * result.least.units < 100

  Excess {
    least: Hundredths.units(-most_excess(theirs, ours, rates).ceil_div(100)),
    most: Hundredths.units(most_excess(ours, theirs, rates).ceil_div(100)),
  }
}

// Four times the total at the middle of every range and rate, which keeps it a whole number.
pub fn middle_total(figures: Figures, rates: CompleteRates) -> Int {
  claim result
    == 200 * twice_middle(figures.cost)
      + twice_middle(figures.temperature) * twice_middle(rates.temperature)
      + twice_middle(figures.noise) * twice_middle(rates.noise)
      + twice_middle(figures.weight) * twice_middle(rates.weight)

  Measure.all.sum(m => {
    (figure, rate) = (figures.range(m), rates.range(m))
    (figure.best.units + figure.worst.units) * (rate.best.units + rate.worst.units)
  })
}

spec fn twice_middle(range: Range) -> Int { 2 * range.best.units + range.width() }

// No concept is listed above one that outranks it.
pub proof fn outranking_keeps_order(ours: Figures, theirs: Figures, rates: CompleteRates) {
  claim if outranks(ours, theirs, rates) { middle_total(ours, rates) < middle_total(theirs, rates) }

  middle_is_bounded_on(ours.temperature, theirs.temperature, rates.temperature)
  middle_is_bounded_on(ours.noise, theirs.noise, rates.noise)
  middle_is_bounded_on(ours.weight, theirs.weight, rates.weight)
}

proof fn middle_is_bounded_on(ours: Range, theirs: Range, rate: Range) {
  claim twice_middle(ours) * twice_middle(rate) - twice_middle(theirs) * twice_middle(rate)
    <= 4 * most_excess_on(ours, theirs, rate)
}

// No results within the ranges do more for us than our best case against their worst.
pub proof fn best_case_is_best(
  ours: Figures,
  theirs: Figures,
  rates: CompleteRates,
  a: Figures,
  b: Figures,
) {
  require a.is_within(ours) and b.is_within(theirs)
  claim most_excess(ours.at_best(), theirs.at_worst(), rates) <= most_excess(a, b, rates)

  prove every m: Measure {
    most_excess_on(ours.at_best().range(m), theirs.at_worst().range(m), rates.range(m))
      <= most_excess_on(a.range(m), b.range(m), rates.range(m))
  }
}

// No results within the ranges undo an outranking.
pub proof fn outranking_lasts(
  ours: Figures,
  theirs: Figures,
  rates: CompleteRates,
  a: Figures,
  b: Figures,
) {
  claim if a.is_within(ours) and b.is_within(theirs) and outranks(ours, theirs, rates) {
    outranks(a, b, rates)
  }

  prove every m: Measure {
    if a.is_within(ours) and b.is_within(theirs) {
      most_excess_on(a.range(m), b.range(m), rates.range(m))
        <= most_excess_on(ours.range(m), theirs.range(m), rates.range(m))
    }
  }
}

pub proof fn outranking_is_transitive(a: Figures, b: Figures, c: Figures, rates: CompleteRates) {
  claim if outranks(a, b, rates) and outranks(b, c, rates) { outranks(a, c, rates) }

  prove every m: Measure {
    most_excess_on(a.range(m), c.range(m), rates.range(m))
      <= most_excess_on(a.range(m), b.range(m), rates.range(m))
        + most_excess_on(b.range(m), c.range(m), rates.range(m))
  }
}
