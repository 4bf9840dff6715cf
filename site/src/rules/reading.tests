import ./samples { board_of, four_survivors, old_file }
import ./shortlist/rates { Rates }

// B is dropped for A. The names are put into the text, as they would be by editing a file.
fn written_with(new_names: [Str]) -> Text {
  var board = board_of(["1 1 1 1", "2 2 2 2", "0 3 3 3"])
  board.reject(1, 0)
  var text = json.encode(board)
  for at, concept in board.in_order() {
    text = text.replace(`"name":"` + concept.name + `"`, `"name":"` + new_names[at] + `"`)
  }

  text
}

fn names_when_saved(written: [Str]) -> List<Text> {
  saved = read_saved(written_with(written)) else panic("refused")
  expect saved.concepts[1].status == :dropped(0)
  saved.in_order().map(concept => concept.name)
}

test "a file opens if its names differ, even by just an accent" {
  opened = read_file(written_with(["Resume", "Résumé", "Resume 2"]))
  expect opened.in_order().map(concept => concept.name) == ["Resume", "Résumé", "Resume 2"]
}

test "a file with a blank name is refused" {
  expect read_file(written_with([
    "Fins",
    each("", "  ", "\u{a0}"),
    "Foam",
  ])) fails FileProblem.blank_name
}

test "a file with a repeated name is refused, however that's spelled" {
  repeat = each("Café", "CAFÉ", " café ", "Cafe\u{301}")
  expect read_file(written_with(["Café", "Foam", repeat])) fails FileProblem.repeated_name(repeat)
}

test "a saved board with such names is kept, and only those names change" {
  expect names_when_saved(["Idea", "Fins", "Foam"]) == ["Idea", "Fins", "Foam"]
  expect names_when_saved(["Idea", "idea", "Idea 2"]) == ["Idea", "idea 3", "Idea 2"]
  expect names_when_saved(["Idea", " ", "Unnamed"]) == ["Idea", "Unnamed 2", "Unnamed"]
  expect names_when_saved(["Idea", "Idea", "Idea"]) == ["Idea", "Idea 3", "Idea 2"]
}

test "neither way in takes an unfair rejection, a bad range or a wrong id" {
  (sound, damaged) = each(
    (`"worst":1.00`, `"worst":2.50`),
    (`"worst":3.00`, `"worst":2.99`),
    (`"worst":3.00`, `"worst":100000`),
    (`"id":2`, `"id":1`),
    (`"next_id":3`, `"next_id":2`),
  )
  text = written_with(["Idea", "Fins", "Foam"]).replace(sound, damaged)
  expect read_saved(text) is none
  expect read_file(text) fails FileProblem.not_a_board
}

test "a file that leaves no id for another concept is refused" {
  text =
    written_with(["Idea", "Fins", "Foam"]).replace(`"next_id":3`, `"next_id":9223372036854775807`)
  expect read_file(text) fails FileProblem.not_a_board
}

test "a board from before the shortlist opens with one place and no rates" {
  opened = read_file(old_file)
  expect opened.places == 1 and opened.rates == Rates {} and opened.concepts.size == 2
  expect read_saved(old_file) == opened
}

test "rates and places read back, unless a rate is from high to low or the places are out of range" {
  var board = four_survivors()
  board.set_places(99)
  expect read_file(json.encode(board)) == board
  (sound, damaged) = each(
    (`"best":0.40,"worst":0.60`, `"best":0.60,"worst":0.40`),
    (`"best":0.40`, `"best":-0.40`),
    (`"places":99`, `"places":0`),
    (`"places":99`, `"places":1.5`),
    (`"places":99`, `"places":100`),
  )
  text = json.encode(board).replace(sound, damaged)
  expect read_saved(text) is none
  expect read_file(text) fails FileProblem.not_a_board
}
