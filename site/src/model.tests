// The page, compared with a model that's written from SPEC.md and shares no rule with the code.
import test_tabs { css }
import ./rules/board { Board }
import ./rules/concept { Estimate }
import ./rules/figures { Hundredths, Measure }
import ./rules/samples { Small, SmallFigures }
import ./visiting { open_with }

with test_tabs

fn best(concept: SmallFigures) -> List<Int> {
  [concept.temperature, concept.noise, concept.weight, concept.cost].map(it => Int(it.best))
}

fn worst(concept: SmallFigures) -> List<Int> {
  [concept.temperature, concept.noise, concept.weight, concept.cost].map(it => it.best + it.width)
}

fn is_better(ours: [Int], theirs: [Int]) -> Bool {
  ours != theirs and [0, 1, 2, 3].all(at => ours[at] <= theirs[at])
}

fn is_contest(first: SmallFigures, second: SmallFigures) -> Bool {
  is_better(best(first), worst(second)) or is_better(best(second), worst(first))
}

test "the page's verdicts and contests match the model's" (
  drawn: [SmallFigures; 5],
  limited: Measure,
  limit: Small,
) {
  set_time_limit(120s)
  var board = Board(), running = Map<Int, SmallFigures>()
  board.set_limit(limited, Hundredths.units(limit))
  for concept in drawn {
    board.add("", "", Estimate { stage: :measured, figures: concept.figures() })
  }

  tab = open_with(board)
  for id, concept in drawn {
    is_beaten = drawn.any(rival => is_better(worst(rival), best(concept)))
    expect tab.count(css("#concept-{id} button", text: "Drop")) == if is_beaten { 1 } else { 0 }

    badges = tab.texts(css("#concept-{id} .verdict"))
    if best(concept)[Int(limited)] > limit {
      expect badges == ["Misses a requirement"]
    } else if is_beaten {
      expect badges == ["Beaten"]
    } else {
      is_sure = worst(concept)[Int(limited)] <= limit
      expect badges.join("") == if is_sure { "Ready to prototype" } else { "" }
      running[id] = concept
    }
  }

  expect tab.is_visible("{running.size} of 5 still in the running")
  for id, concept in running {
    contests = running.count((rival_id, rival) => rival_id != id and is_contest(concept, rival))
    link = tab.texts(css("#concept-{id} .link"))[0]
    expect link.starts_with(if contests == 0 { "No open" } else { "{contests} open" })
  }
}
