// Generated sessions, in which two editors are open at once while the board changes under them.
import json
import ./draft { Draft, Fields }
import ./rules/board { Board }
import ./rules/concept { Estimate, Stage }
import ./rules/reading { read_file, read_saved }
import ./rules/samples { Small, board_of }
import ./rules/standing { standings }
import ./typed_range { TypedRange }

type Tab = Int where 0 <= it <= 1

type Step =
  | open(tab: Tab, id: Small)
  | open_new(tab: Tab)
  | type_name(tab: Tab, name: Small)
  | type_range(tab: Tab, measure: Small, best: Small, width: Small)
  | choose_stage(tab: Tab, stage: Stage)
  | agree_to_replace(tab: Tab)
  | save(tab: Tab)
  | delete(tab: Tab)
  | take_back(tab: Tab)
  | drop_all_beaten
  | restore(id: Small)
  | replace_board

// What was known when a concept was dropped. The rejection stands for just as long as that does.
data Grounds { rival: Int, estimates: (Estimate?, Estimate?) }

fn grounds_on(board: Board, id: Int, rival: Int) -> Grounds {
  Grounds {
    rival,
    estimates: (board.concepts.get(id)?.estimate, board.concepts.get(rival)?.estimate),
  }
}

fn editing(board: Board, id: Int) -> Draft {
  if board.concepts.get(id) is some(concept) { return Draft.for_concept(concept) }
  var draft = Draft.blank()
  draft.fields = Fields {
    name: "New",
    ranges: List.filled(4, TypedRange { best: "1", worst: "2" }),
  }

  draft
}

test "a rejection lasts exactly as long as its grounds, and every board can be opened again" (
  steps: List<Step>,
) {
  var board = board_of(["0-1 0 0 0", "1-2 1 1 1", "3 3 3 3", "2 0 2 0"])

  // A and B start with a revision, so that short sessions have one to take back.
  for id in 0..2 {
    board.revise(id, Estimate { ..board.concepts[id].estimate, stage: :measured })
  }

  var drafts = [editing(board, 0), editing(board, 0)]
  var dropped = Map<Int, Grounds>()
  for step in [Step.drop_all_beaten] + steps + [Step.save(0), Step.save(1)] {
    match step {
      :open(tab, id) => drafts[tab] = editing(board, id)
      :open_new(tab) => drafts[tab] = editing(board, -1)
      :type_name(tab, name) => drafts[tab].fields.name = ["A", " b ", "", "New"][name]
      :type_range(tab, measure, best, width) => drafts[tab].fields.ranges[measure] = TypedRange {
        best: "{best}",
        worst: "{best + width}",
      }
      :choose_stage(tab, stage) => drafts[tab].fields.stage = stage
      :agree_to_replace(tab) => drafts[tab] = drafts[tab].agreeing(board)
      :save(tab) => { drafts[tab].save_to(edit board) }
      :delete(tab) => drafts[tab].delete_from(edit board)
      :take_back(tab) => { drafts[tab].take_back_from(edit board) }
      :drop_all_beaten => for standing in standings(copy board) {
        if standing.concept.is_dropped() { continue }
        rival = standing.beaten_by else continue
        expect board.reject(standing.concept.id, rival.id)
        dropped[standing.concept.id] = grounds_on(board, standing.concept.id, rival.id)
      }
      :restore(id) => {
        board.restore(id)
        _ = dropped.swap_remove(id)
      }
      :replace_board => {
        board = board_of(["3 3 3 3", "1 1 1 1"])
        dropped.clear()
      }
    }

    dropped.retain((id, grounds) => grounds == grounds_on(board, id, grounds.rival))
    for id, concept in board.concepts {
      rival: Int? = if concept.status is :dropped(other) { other } else { none }
      expect rival == dropped.get(id)?.rival
    }

    expect read_saved(json.encode(board)) == board and read_file(json.encode(board)) == board
  }
}
