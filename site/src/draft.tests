import ./example
import ./rules/samples { board_of }

test "a draft isn't saved over a different concept that has taken its id" {
  var typed = Draft.for_concept(example.laptop().in_order()[0])
  typed.stage = :simulated
  var replaced = board_of(["1 1 1 1"])
  typed.save_to(edit replaced)
  expect replaced.in_order().map(it => "{it.name} {it.estimate.stage.name}")
    == ["A sketched", "Twin heat pipes simulated"]
}
