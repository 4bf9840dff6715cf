import ./example
import ./rules/figures { Amount, Hundredths, read_amount }
import ./rules/samples { Small, board_of }
import ./words

test "a draft isn't saved over a different concept that has taken its id" {
  var draft = Draft.for_concept(example.laptop().in_order()[0])
  draft.fields.stage = :simulated
  var replaced = board_of(["1 1 1 1"])
  draft.save_to(edit replaced)
  expect replaced.in_order().map(it => "{it.name} {it.estimate.stage.name}")
    == ["A sketched", "Twin heat pipes simulated"]
}

// If a figure didn't read back as it's shown, saving a new note would count as a revision.
test "the editor reads each figure back as it showed it" (estimate: Estimate) {
  expect Draft.for_concept(Concept { id: 0, name: "A", note: "", estimate }).fields.estimate()
    == estimate
}

test "amounts read back whatever zeros they end in" {
  for units in range_of_units(0, 10_100) + range_of_units(9_999_000, 9_999_900) {
    amount: Amount = Hundredths.units(units)
    expect Measure.all.all(measure => read_amount(words.number(measure, amount)) == amount)
  }
}

fn range_of_units(from: Int, to: Int) -> List<Int> {
  List.filled_by(to - from + 1, at => from + at)
}

test "opening a concept and saving it untouched changes nothing" {
  var board = example.laptop()
  for concept in example.laptop().in_order() { Draft.for_concept(concept).save_to(edit board) }
  expect board == example.laptop()
}

test "the preview doesn't wait for a name" {
  var draft = Draft.blank()
  draft.fields.ranges = Measure.all.map(_ => TypedRange { best: "1", worst: "1" })
  effects = draft.effects(board_of(["2 2 2 2", "0 3 3 3"]))
  expect effects.map(it => "{it.standing.concept.name} {it.standing.verdict().name}")
    == ["A beaten", "Unnamed contender"]
}

test "making the same edit in two tabs isn't a clash" {
  var board = board_of(["1 1 1 1"])
  var draft = Draft.for_concept(board.concepts[0])
  draft.fields.name = " Foam"
  draft.fields.stage = :measured
  expect draft.save_to(edit board) == 0
  expect draft.save_to(edit board) == 0
}

data Edit { name: Small, estimate: Estimate? }

// Each version of a board that has one concept, from its first estimate through each edit.
fn versions(first: Estimate, edits: [Edit]) -> List<Board> {
  var board = Board()
  board.add("Idea 0", "", first)
  var all: List<Board> = [board]
  for change in edits {
    board.describe(0, "Idea {change.name}", "")
    if change.estimate is some(estimate) { board.revise(0, estimate) }
    all.push(board)
  }

  all
}

// Undo, Redo or a file can put any version in place of any other.
test "a draft finds every version of its concept, and no version of another" (
  first: Estimate,
  other_first: Estimate,
  edits: [Edit; 3],
) {
  (ours, theirs) = (versions(first, edits), versions(other_first, edits))
  for opened_on in ours {
    draft = Draft.for_concept(opened_on.concepts[0])
    expect ours.all(board => draft.concept_on(board) == board.concepts[0])
    expect first == other_first or theirs.all(board => draft.concept_on(board) is none)
  }
}

test "a revision is taken back only on a board with just the trail that the editor shows" (
  first: Estimate,
  edits: [Edit; 3],
) {
  all = versions(first, edits)
  for opened_on in all {
    shown = opened_on.concepts[0]
    for version in all {
      var board = copy version
      there = version.concepts[0]
      is_same = there.earlier + [there.estimate] == shown.earlier + [shown.estimate]
      done = Draft.for_concept(shown).take_back_from(edit board)
      if is_same and shown.earlier.last() is some(previous) {
        expect done?.name == there.name and board.concepts[0].estimate == previous
      } else {
        expect done is none and board == version
      }
    }
  }
}
