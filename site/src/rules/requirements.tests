import ./samples { range, ranges }

test "a figure that's exactly at the limit is allowed" {
  expect fit(range("80-90"), 90) == :meets
  expect fit(range("80-90"), 89.99) == :may_miss
  expect fit(range("80-90"), 80) == :may_miss
  expect fit(range("80-90"), 79.99) == :misses
}

test "each measure is held to its own limit, if it has one" {
  limits = Requirements { temperature: 85, noise: 30, cost: 9 }
  figures = ranges("80-90 31-35 500 5-6")
  expect limits.measures_that(:may_miss, figures) == [:temperature]
  expect limits.measures_that(:misses, figures) == [:noise]
  expect limits.measures_that(:meets, figures) == [:weight, :cost]
}
