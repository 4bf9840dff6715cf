// The board that a first visit opens on. Its figures are made up.
import ./rules/board { Board }
import ./rules/concept { Estimate, Stage }
import ./rules/figures { Amount, Figures, Range }

pub fn laptop() -> Board {
  var example = Board()
  example.set_limit(:temperature, 88)
  example.set_limit(:noise, 42)
  example.set_limit(:weight, 120)
  example.set_limit(:cost, 18)
  example.set_rate(:temperature, range((0.4, 0.6)))
  example.set_rate(:noise, range((0.8, 1.2)))
  example.set_rate(:weight, range((0.08, 0.12)))

  pipes = add(edit example, "Twin heat pipes", "Two flattened 6 mm pipes into one fin stack.", [
    estimate(:sketched, (76, 88), (36, 42), (80, 105), (8, 12)),
    estimate(:simulated, (79, 84), (38, 41), (88, 97), (9, 10.5)),
    estimate(:measured, (81, 82), (38.5, 39.5), (92, 94), (9.4, 9.8)),
  ])
  add(edit example, "Vapor chamber", "One 0.4 mm chamber across both chips.", [
    estimate(:sketched, (72, 83), (34, 40), (90, 118), (12, 20)),
    estimate(:simulated, (74, 79), (36, 38), (98, 106), (14, 16.5)),
  ])
  add(edit example, "Graphite sheet", "Spreads heat into the case, with one slow fan.", [
    estimate(:sketched, (85, 98), (29, 34), (50, 70), (5, 9)),
    estimate(:simulated, (91, 96), (30, 32), (54, 62), (6, 7.5)),
  ])
  block = add(edit example, "Skived copper block", "Fins cut from a single piece of copper.", [
    estimate(:simulated, (84, 88), (40, 43), (112, 126), (10.5, 13)),
  ])
  add(edit example, "Louvered fins", "Slit fins break up the boundary layer.", [
    estimate(:sketched, (79, 90), (40, 42), (96, 110), (10, 13)),
  ])
  add(edit example, "Loop heat pipe", "Carries heat through the hinge to the lid.", [
    estimate(:sketched, (76, 84), (38, 41), (106, 118), (16.5, 21)),
  ])
  add(edit example, "Piezo jets", "Vibrating membranes in place of a fan.", [
    estimate(:sketched, (83, 92), (30, 35), (58, 78), (15, 19)),
  ])
  add(edit example, "Dual blowers", "A fan and a fin stack in each rear corner.", [
    estimate(:simulated, (75, 81), (38, 42), (102, 114), (15, 18)),
    estimate(:measured, (77, 78.5), (39, 40), (108, 110), (16.6, 17.2)),
  ])
  add(edit example, "Pin fin array", "Forged pins under a downward fan.", [
    estimate(:simulated, (80, 87), (38, 43), (92, 104), (9.5, 12)),
    estimate(:measured, (85, 86.5), (41, 42), (99, 101), (10.8, 11.4)),
  ])

  _ = example.reject(block, pipes)
  example
}

// Adds a concept with its first estimate, and revises it with each of the others.
fn add(edit example: Board, name: Str, note: Str, estimates: [Estimate]) -> ignorable Int {
  id = example.add(name, note, estimates[0])
  for later in estimates[1..] { example.revise(id, later) }
  id
}

type Ends = (Amount, Amount)

fn estimate(stage: Stage, temperature: Ends, noise: Ends, weight: Ends, cost: Ends) -> Estimate {
  figures = Figures {
    temperature: range(temperature),
    noise: range(noise),
    weight: range(weight),
    cost: range(cost),
  }

  Estimate { stage, figures }
}

fn range(ends: Ends) -> Range { Range { best: ends.0, worst: ends.1 } }
