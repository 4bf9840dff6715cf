import ./samples { ranges }

test "a rival wins if its worst case ties on three measures and is better on the fourth" {
  concept = each("80.01-90 35-40 60-70 6-7", "80 35.01 60 6", "80 35 60.01 6", "80 35 60 6.01")
  expect beats(ranges("70-80 30-35 50-60 5-6"), ranges(concept))
}

test "a tie on every measure isn't a win" {
  expect not beats(ranges("70-80 30-35 50-60 5-6"), ranges("80-90 35-40 60-70 6-7"))
  expect not beats(ranges("80 35 60 6"), ranges("80 35 60 6"))
}

test "the smallest overlap on any measure saves a concept" {
  concept = each("79.99-99 50 90 9", "99 34.99-50 90 9", "99 50 59.99-90 9", "99 50 90 5.99-9")
  expect not beats(ranges("70-80 30-35 50-60 5-6"), ranges(concept))
}
