// The most that the laptop can allow on each measure, and how a concept stands against that.
import json { Json }
import ./beating { beats }
import ./figures { Amount, Figures, Measure, Range }

pub data Requirements is Json {
  temperature: Amount? = none,
  noise: Amount? = none,
  weight: Amount? = none,
  cost: Amount? = none,
}

pub fn Requirements.limit(self, measure: Measure) -> Amount? {
  match measure {
    :temperature => @temperature
    :noise => @noise
    :weight => @weight
    :cost => @cost
  }
}

pub fn Requirements.set(edit self, measure: Measure, limit: Amount?) {
  claim every m: Measure {
    @limit(m) == if m == measure { limit } else { (old self).limit(m) }
  }

  match measure {
    :temperature => @temperature = limit
    :noise => @noise = limit
    :weight => @weight = limit
    :cost => @cost = limit
  }
}

pub type Fit = meets | may_miss | misses

pub fn fit(range: Range, limit: Amount?) -> Fit {
  claim (result == :meets) == every real: Amount {
    if range.has(real) { is_allowed(real, limit) }
  }

  claim (result == :misses) == every real: Amount {
    if range.has(real) { not is_allowed(real, limit) }
  }

  most = limit else return :meets
  if range.worst <= most { :meets } else if range.best <= most { :may_miss } else { :misses }
}

pub spec fn is_allowed(amount: Amount, limit: Amount?) -> Bool {
  if limit is some(most) { amount <= most } else { true }
}

// Lists the measures on which the figures have this fit.
pub fn Requirements.measures_that(self, wanted: Fit, figures: Figures) -> List<Measure> {
  claim every m: Measure {
    result.has(m) == (fit(figures.range(m), @limit(m)) == wanted)
  }

  Measure.all.filter(m => fit(figures.range(m), @limit(m)) == wanted)
}

// A usable concept is never lost to an unusable rival: if it has any hope of meeting a requirement,
// whatever beats it surely meets that.
pub proof fn winner_is_usable(rival: Figures, concept: Figures, measure: Measure, limit: Amount?) {
  require beats(rival, concept)
  claim if fit(concept.range(measure), limit) != :misses {
    fit(rival.range(measure), limit) == :meets
  }
}
