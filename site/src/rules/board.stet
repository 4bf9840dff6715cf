// The concepts, and every change that can be made to them.
import json { Json }
import ./beating { beats }
import ./concept { Concept, Estimate }
import ./figures { Amount, Measure, Range }
import ./names
import ./requirements { Requirements }
import ./shortlist/rates { Places, Rate, Rates }

pub type Board {
  pub readonly concepts: Map<Int, Concept>,
  pub readonly requirements: Requirements,
  pub readonly rates: Rates = Rates {},
  pub readonly places: Places = 1,
  order: List<Int>,
  next_id: Int,
}
  // A concept stays dropped only while its rival is on the board, and beats it on today's figures.
  claim every _, concept in @concepts {
    if concept.status is :dropped(id) {
      @concepts.get(id) is some(rival) and beats(rival.figures(), concept.figures())
    }
  }
  claim every id, concept in @concepts { concept.id == id and 0 <= id < @next_id }
  claim @next_id >= 0
  // These cover any method that's added later, too.
  claim every method {
    no_rejection_outlives_a_revision((old self).concepts, @concepts)
  }
  claim every method {
    if names.are_clear((old self).concepts) { names.are_clear(@concepts) }
  }
  // An open editor knows its concept by this.
  claim every method {
    every id, was in (old self).concepts {
      if @concepts.get(id) is some(now) { now.first_estimate() == was.first_estimate() }
    }
  }

pub Board is Json

// The harm would be for an idea to stay dropped on figures that someone has since changed.
pub spec fn no_rejection_outlives_a_revision(
  before: Map<Int, Concept>,
  after: Map<Int, Concept>,
) -> Bool {
  every id, now in after {
    if now.status is :dropped(rival) {
      before.get(id)?.estimate == now.estimate
        and before.get(rival)?.estimate == after.get(rival)?.estimate
    }
  }
}

pub fn Board.new() -> Board {
  claim result.concepts.is_empty()

  Board { concepts: Map(), requirements: Requirements {}, order: [], next_id: 0 }
}

pub fn Board.is_blank(self) -> Bool {
  @concepts.is_empty() and @requirements == Requirements {} and @rates == Rates {} and @places == 1
}

// Nobody could use up half of the ids, so only a damaged board has fewer than that left.
pub fn Board.has_spare_ids(self) -> Bool { @next_id <= Int.max_value() / 2 }

// Here and in `describe`, a name that's blank or taken gives way to one that's free.
pub fn Board.add(edit self, name: Str, note: Str, estimate: Estimate) -> ignorable Int {
  claim @concepts.get(result) is some(now)
    and now == Concept { id: result, name: now.name, note, estimate }
    and if names.is_own(name, old @concepts, none) { now.name == name }
  claim not (old @concepts).has(result) and others_are_untouched(old self, self, result)

  id = @next_id
  @concepts[id] = Concept { id, name: names.nearest_free(name, @concepts, none), note, estimate }
  @next_id += 1
  id
}

// Returns false, and changes nothing, unless the rival beats the concept.
pub fn Board.reject(edit self, id: Int, rival_id: Int) -> ignorable Bool {
  claim result
    == ((old @concepts).get(id) is some(loser)
      and (old @concepts).get(rival_id) is some(winner)
      and beats(winner.figures(), loser.figures()))
  claim every other, was in old @concepts {
    @concepts.get(other)
      == if result and other == id { Concept { ..was, status: :dropped(rival_id) } } else { was }
  }

  claim if result { others_are_untouched(old self, self, id) } else { identical(self, old self) }

  rival = @concepts.get(rival_id)?.figures() else return false
  edit concept = @concepts.get(id) else return false
  if not beats(rival, concept.figures()) { return false }
  concept.status = :dropped(rival_id)
  true
}

// Every rejection that rested on the old estimate is reopened, even if the new one would uphold it.
pub fn Board.revise(edit self, id: Int, estimate: Estimate) {
  claim if (old @concepts).get(id) is some(was) and was.estimate != estimate {
    @concepts.get(id) is some(now)
      and now == Concept { ..was, estimate, earlier: now.earlier, status: :in_play }
      and now.earlier == was.earlier + [was.estimate]
      and are_reopened(old self, self, was)
  } else {
    identical(self, old self)
  }

  concept = copy @concepts.get(id) else return
  if concept.estimate == estimate { return }
  reopen_rejections(edit @concepts, concept)
  earlier = concept.earlier + [concept.estimate]
  @concepts[id] = Concept { ..concept, estimate, earlier, status: :in_play }
}

// Puts back the estimate that the last revision replaced, and keeps no trace of the mistaken one.
// Rejections that rested on the mistake are reopened, as after any other change to an estimate.
pub fn Board.take_back(edit self, id: Int) {
  claim if (old @concepts).get(id) is some(was) and not was.earlier.is_empty() {
    is_taken_back(old self, self, was)
  } else {
    identical(self, old self)
  }

  var concept = copy @concepts.get(id) else return
  previous = concept.earlier.pop() else return

  // A file's trail may repeat an estimate, and then nothing that a rejection rests on changes.
  if previous != concept.estimate {
    reopen_rejections(edit @concepts, concept)
    concept.estimate = previous
    concept.status = :in_play
  }

  @concepts[id] = concept
}

// The concept's trail has lost its last row, and nothing else has changed but for reopening.
pub spec fn is_taken_back(before: Board, after: Board, was: Concept) -> Bool {
  after.concepts.get(was.id) is some(now)
    and now == Concept { ..was, estimate: now.estimate, earlier: now.earlier, status: now.status }
    and now.earlier + [now.estimate] == was.earlier
    and if now.estimate == was.estimate {
      now.status == was.status and others_are_untouched(before, after, was.id)
    } else {
      now.status == :in_play and are_reopened(before, after, was)
    }
}

pub fn Board.delete(edit self, id: Int) {
  claim not @concepts.has(id)
  claim if (old @concepts).get(id) is some(was) {
    are_reopened(old self, self, was)
  } else {
    identical(self, old self)
  }

  concept = @concepts.swap_remove(id) else return
  reopen_rejections(edit @concepts, concept)
}

// Each concept that was dropped for this rival is back, and the rest are as they were.
pub spec fn are_reopened(before: Board, after: Board, rival: Concept) -> Bool {
  has_same_settings_and_order(before, after) and every id: Int {
    if before.concepts.get(id) is some(was) and was.status == :dropped(rival.id) {
      after.concepts.get(id) == Concept { ..was, status: :reopened(rival.name) }
    } else {
      id == rival.id or after.concepts.get(id) == before.concepts.get(id)
    }
  }
}

// Apart from this concept, nothing has been added, removed or changed.
pub spec fn others_are_untouched(before: Board, after: Board, id: Int) -> Bool {
  has_same_settings_and_order(before, after) and every other: Int {
    other == id or after.concepts.get(other) == before.concepts.get(other)
  }
}

spec fn has_same_settings_and_order(before: Board, after: Board) -> Bool {
  after.requirements == before.requirements
    and after.rates == before.rates
    and after.places == before.places
    and after.order == before.order
}

fn reopen_rejections(edit concepts: Map<Int, Concept>, rival: Concept) {
  for _, edit concept in concepts {
    if concept.status == :dropped(rival.id) { concept.status = :reopened(rival.name) }
  }
}

pub fn Board.restore(edit self, id: Int) {
  claim @concepts.get(id) == (old @concepts).get(id).map(was => Concept { ..was, status: :in_play })
  claim others_are_untouched(old self, self, id)

  if edit @concepts.get(id) is some(concept) { concept.status = :in_play }
}

pub fn Board.describe(edit self, id: Int, name: Str, note: Str) {
  claim if (old @concepts).get(id) is some(was) {
    @concepts.get(id) is some(now)
      and now == Concept { ..was, name: now.name, note }
      and if names.is_own(name, old @concepts, id) { now.name == name }
  } else {
    identical(self, old self)
  }

  claim others_are_untouched(old self, self, id)

  free_name = names.nearest_free(name, @concepts, id)
  if edit @concepts.get(id) is some(concept) {
    concept.name = free_name
    concept.note = note
  }
}

// Of the concepts that share a name, the one that was added first keeps it.
pub fn Board.mend_names(edit self) {
  claim names.are_clear(@concepts)
  claim if names.are_clear(old @concepts) { identical(self, old self) }
  claim differ_only_in_names(old self, self)

  if names.first_unclear(@concepts) is none { return }
  ids = @concepts.keys().sorted_by(id => -id)
  for at, id in ids {
    invariant every done in ids[..at] {
      @concepts.get(done) is some(it) and names.is_own(it.name, @concepts, done)
    }

    invariant every any_id: Int {
      @concepts.get(any_id).map(without_name) == (old @concepts).get(any_id).map(without_name)
    }

    name = names.nearest_free(@concepts[id].name, @concepts, id)
    @concepts[id].name = name
  }
}

pub spec fn differ_only_in_names(before: Board, after: Board) -> Bool {
  has_same_settings_and_order(before, after) and every id: Int {
    after.concepts.get(id).map(without_name) == before.concepts.get(id).map(without_name)
  }
}

spec fn without_name(concept: Concept) -> Concept { Concept { ..concept, name: "" } }

pub fn Board.set_limit(edit self, measure: Measure, limit: Amount?) {
  claim every m: Measure {
    @requirements.limit(m) == if m == measure { limit } else { (old @requirements).limit(m) }
  }

  claim identical(self, Board { ..old self, requirements: @requirements })

  @requirements.set(measure, limit)
}

pub fn Board.set_rate(edit self, rate: Rate, range: Range?) {
  claim every r: Rate {
    @rates.range(r) == if r == rate { range } else { (old @rates).range(r) }
  }

  claim identical(self, Board { ..old self, rates: @rates })

  @rates.set(rate, range)
}

pub fn Board.set_places(edit self, places: Places) {
  claim identical(self, Board { ..old self, places })

  @places = places
}

pub fn Board.arrange(edit self, ids: [Int]) {
  claim identical(self, Board { ..old self, order: ids })

  @order = ids
}

// Lists the concepts as they were last arranged, and then any that have been added since.
pub fn Board.in_order(self) -> List<Concept> {
  claim is_permutation(result, @concepts.values())

  @concepts.values().sorted_by(concept => (@order.find(concept.id) else @order.size, concept.id))
}
