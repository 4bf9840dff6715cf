import ./samples { board_of }

fn summary(figures: [Str]) -> List<Text> {
  pair_up(board_of(figures).in_order()).contests.map(it => {
    sign = if it.is_two_way { "<>" } else { ">" }
    "{it.leader.name}{sign}{it.trailer.name} on {it.open.size}: {it.key_concept().name} {it.key_measure.name}"
  })
}

test "the key figure is the wider range on the measure that overlaps" {
  expect summary(["70-90 40 60 6", "75-80 30 50 5"]) == ["B>A on 1: A temperature"]
}

test "doubt is measured against the ranges' own widths, whatever the units" {
  // The weights overlap by 10 g of 200, and the costs by $1 of 3.
  expect summary(["70 30 100-200 5-7", "80 30 190-290 6-7"]) == ["A>B on 2: A cost"]
}

test "if either could win, the one that's nearer to winning leads" {
  expect summary(["74-85 30 50 5", "70-75 30 50 5"]) == ["B<>A on 1: A temperature"]
}

test "ranges that only touch are still a contest" {
  expect summary(["70 25-30 50 5", "70 30 50 5"]) == ["A>B on 1: A noise"]
}

test "a trade-off or an exact tie isn't a contest" {
  pairings = pair_up(board_of(["70 30 50 5", each("60-69 31-40 0-99 5", "70 30 50 5")]).in_order())
  expect pairings.contests.is_empty() and pairings.trade_offs.size == 1
}

test "the contest that's nearest to being settled comes first" {
  expect summary(["70-80 30 50 5", "72-80 31 52 5", "79-80 32 51 5"])
    == ["A>C on 1: A temperature", "A>B on 1: A temperature"]
}

test "each pair is listed once, whichever order the concepts come in" {
  running = board_of(["70-80 30 50 5", "75-85 31 50 5", "60 50 50 5", "60 50 50 5"]).in_order()
  pairings = pair_up(each(running, running.reversed()))
  expect pairings.contests.map(it => "{it.leader.name}{it.trailer.name}") == ["AB"]
  expect pairings.trade_offs.map(it => [it.0.name, it.1.name].sorted().join("")).sorted()
    == ["AC", "AD", "BC", "BD", "CD"]
}
