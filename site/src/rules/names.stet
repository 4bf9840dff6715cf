// The page refers to concepts by name, so each needs one that no other has. Names that differ only
// in case, or in the space around them, count as the same.
import unicode
import ./concept { Concept }

pub spec fn are_clear(concepts: Map<Int, Concept>) -> Bool {
  every id, concept in concepts { is_own(concept.name, concepts, id) }
}

// The name isn't blank, and no concept has it, unless that's the one with this id.
pub spec fn is_own(name: Str, concepts: Map<Int, Concept>, own_id: Int?) -> Bool {
  unicode.name_key(name).size > 0 and every id, other in concepts {
    id == own_id or unicode.name_key(other.name) != unicode.name_key(name)
  }
}

pub fn is_blank(name: Str) -> Bool { unicode.name_key(name).is_empty() }

pub fn is_free(name: Str, concepts: Map<Int, Concept>, own_id: Int?) -> Bool {
  claim result == is_own(name, concepts, own_id)

  wanted = unicode.name_key(name)
  not wanted.is_empty()
    and not concepts.any((id, other) => id != own_id and unicode.name_key(other.name) == wanted)
}

// Gives the name that's wanted if it's free, and otherwise one such as "Foam 2" or "Unnamed".
pub fn nearest_free(wanted: Str, concepts: Map<Int, Concept>, own_id: Int?) -> Text {
  claim is_own(result, concepts, own_id)
  claim if is_own(wanted, concepts, own_id) { result == wanted }

  stem = if is_blank(wanted) { "Unnamed" } else { wanted }
  var name: Text = stem, number = 1
  while not is_free(name, concepts, own_id) {
    number += 1
    name = "{unicode.trim(stem)} {number}"
  }

  name
}

// This runs whenever a board is read, so it doesn't compare each pair.
pub fn first_unclear(concepts: Map<Int, Concept>) -> Text? {
  claim (result is none) == are_clear(concepts)

  var owners = Map<Text, Int>()
  for id, concept in concepts {
    invariant every done_id, done in concepts {
      _rest.has(done_id)
        or (not is_blank(done.name) and owners.get(unicode.name_key(done.name)) == done_id)
    }

    invariant every key, owner in owners {
      not _rest.has(owner)
        and concepts.get(owner) is some(done)
        and unicode.name_key(done.name) == key
    }

    key = unicode.name_key(concept.name)
    if key.is_empty() or owners.has(key) {
      prove not is_own(concept.name, concepts, id)
      return concept.name
    }

    owners[key] = id
  }

  none
}
