// The concepts, and every change that can be made to them.
import json { Json }
import ./beating { beats }
import ./concept { Concept, Estimate }
import ./figures { Amount, Measure }
import ./requirements { Requirements }

pub type Board {
  pub readonly concepts: Map<Int, Concept>,
  pub readonly requirements: Requirements,
  order: List<Int>,
  next_id: Int,
}
  // A concept stays dropped only while its rival is on the board, and beats it on today's figures.
  claim every _, concept in @concepts {
    if concept.status is :dropped(id) {
      @concepts.get(id) is some(rival) and beats(rival.figures(), concept.figures())
    }
  }
  claim every id, concept in @concepts { concept.id == id and 0 <= id < @next_id }
  claim @next_id >= 0

pub Board is Json

pub fn Board.new() -> Board {
  Board { concepts: Map(), requirements: Requirements {}, order: [], next_id: 0 }
}

pub fn Board.add(edit self, name: Str, note: Str, estimate: Estimate) -> ignorable Int {
  claim @concepts.get(result) == Concept { id: result, name, note, estimate }
  claim every id, concept in old @concepts { @concepts.get(id) == concept }

  id = @next_id
  @concepts[id] = Concept { id, name, note, estimate }
  @next_id += 1
  id
}

// Returns false, and changes nothing, unless the rival beats the concept.
pub fn Board.reject(edit self, id: Int, rival_id: Int) -> ignorable Bool {
  claim result
    == ((old @concepts).get(id) is some(loser)
      and (old @concepts).get(rival_id) is some(winner)
      and beats(winner.figures(), loser.figures()))
  claim every other, was in old @concepts {
    @concepts.get(other)
      == if result and other == id { Concept { ..was, status: :dropped(rival_id) } } else { was }
  }

  rival = @concepts.get(rival_id)?.figures() else return false
  edit concept = @concepts.get(id) else return false
  if not beats(rival, concept.figures()) { return false }
  concept.status = :dropped(rival_id)
  true
}

// Every rejection that rested on the old estimate is reopened, even if the new one would uphold it.
pub fn Board.revise(edit self, id: Int, estimate: Estimate) {
  claim if (old @concepts).get(id) is some(was) and was.estimate != estimate {
    @concepts.get(id) is some(now)
      and now.estimate == estimate
      and now.status == :in_play
      and now.earlier == was.earlier + [was.estimate]
      and are_reopened(old @concepts, @concepts, was)
  } else {
    identical(self, old self)
  }

  concept = copy @concepts.get(id) else return
  if concept.estimate == estimate { return }
  reopen_rejections(edit @concepts, concept)
  earlier = concept.earlier + [concept.estimate]
  @concepts[id] = Concept { ..concept, estimate, earlier, status: :in_play }
}

pub fn Board.delete(edit self, id: Int) {
  claim not @concepts.has(id)
  claim if (old @concepts).get(id) is some(was) { are_reopened(old @concepts, @concepts, was) }

  concept = @concepts.swap_remove(id) else return
  reopen_rejections(edit @concepts, concept)
}

// Each concept that was dropped for this rival is back, and the rest are as they were.
spec fn are_reopened(before: Map<Int, Concept>, after: Map<Int, Concept>, rival: Concept) -> Bool {
  every id, was in before {
    if was.status == :dropped(rival.id) {
      after.get(id) == Concept { ..was, status: :reopened(rival.name) }
    } else {
      id == rival.id or after.get(id) == was
    }
  }
}

fn reopen_rejections(edit concepts: Map<Int, Concept>, rival: Concept) {
  for _, edit concept in concepts {
    if concept.status == :dropped(rival.id) { concept.status = :reopened(rival.name) }
  }
}

pub fn Board.restore(edit self, id: Int) {
  if edit @concepts.get(id) is some(concept) { concept.status = :in_play }
}

pub fn Board.describe(edit self, id: Int, name: Str, note: Str) {
  if edit @concepts.get(id) is some(concept) {
    concept.name = name
    concept.note = note
  }
}

pub fn Board.set_limit(edit self, measure: Measure, limit: Amount?) {
  @requirements.set(measure, limit)
}

pub fn Board.arrange(edit self, ids: [Int]) { @order = ids }

// Lists the concepts as they were last arranged, and then any that have been added since.
pub fn Board.in_order(self) -> List<Concept> {
  claim is_permutation(result, @concepts.values())

  @concepts.values().sorted_by(concept => (@order.find(concept.id) else @order.size, concept.id))
}
