// The two ways in which a board comes from outside. Either refuses one that breaks Board's claims.
import json
import ./board { Board, differ_only_in_names }
import ./names

pub type FileProblem = not_a_board | blank_name | repeated_name(Text)

// A file is held to the same rule on names as the editor is.
pub fn read_file(text: Str) -> Board {
  claim if succeeds { names.are_clear(result.concepts) and result.has_spare_ids() }
  claim if json.try_decode<Board>(text) is some(written)
      and names.are_clear(written.concepts)
      and written.has_spare_ids() {
    succeeds and result == written
  } else {
    fails
  }

  opened = json.try_decode<Board>(text) else fail FileProblem.not_a_board
  if not opened.has_spare_ids() { fail FileProblem.not_a_board }
  name = names.first_unclear(opened.concepts) else return opened
  fail if names.is_blank(name) { FileProblem.blank_name } else { FileProblem.repeated_name(name) }
}

// Earlier versions of the page could save a blank or a repeated name. What the browser has may be
// someone's only copy, so it's mended and not refused.
pub fn read_saved(text: Str) -> Board? {
  claim (result is none) == (json.try_decode<Board>(text) is none)
  claim if result is some(saved) { names.are_clear(saved.concepts) }
  claim if json.try_decode<Board>(text) is some(written) and names.are_clear(written.concepts) {
    result == written
  }

  claim if json.try_decode<Board>(text) is some(written) {
    result is some(mended) and differ_only_in_names(written, mended)
  }

  var saved = try json.try_decode<Board>(text)
  saved.mend_names()
  saved
}
