import ../samples { range, ranges }

fn per_degree(rate: Str) -> CompleteRates {
  CompleteRates { temperature: range(rate), noise: range("0"), weight: range("0") }
}

test "the same rate applies to both concepts" {
  expect outranks(ranges("80 1 1 10"), ranges("81 1 1 10"), per_degree("0.01-99"))
  expect not outranks(ranges("80 1 1 10"), ranges("81 1 1 10"), per_degree("0-99"))
}

test "a hundredth of a cent decides, and a tie doesn't" {
  (x, y) = (ranges("80 30 50 10"), ranges("79.99 30 50 10.01"))
  expect outranks(x, y, per_degree("0.99")) and outranks(y, x, per_degree("1.01"))
  expect not outranks(x, y, per_degree("1")) and not outranks(y, x, per_degree("1"))
  expect excess(y, x, per_degree("0.99")) == Excess { least: 0, most: 0.01 }
  expect excess(x, y, per_degree("0.99")) == Excess { least: -0.01, most: 0 }
}

test "the largest figures and rates are exact too" {
  rates = CompleteRates {
    temperature: range("99999"),
    noise: range("99999"),
    weight: range("99999"),
  }

  (top, just_under) = (ranges("99999 99999 99999 99999"), ranges("99999 99999 99999 99998.99"))
  expect outranks(just_under, top, rates)
  expect middle_total(top, rates) - middle_total(just_under, rates) == 400
  expect excess(top, ranges("0 0 0 0"), rates).most == 29_999_500_002
}
