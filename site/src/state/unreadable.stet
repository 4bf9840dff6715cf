// A saved board that can't be read may be someone's only copy, so it's kept until they discard it.
part of state

// A slot moves text that it couldn't read to this key, when it next saves.
const set_aside_key = "{board_key}.unread"

live set_aside = storage.slot<Text>(set_aside_key, "", from_text: as_written, area: :unsent)

fn as_written(text: Str) -> Text? { text }

pub live has_unreadable =
  (@saved.is_unreadable and not @is_overtaken) or @set_aside.found is not none

// This asks the browser and not the slot, which is out of date in a tab that's been overtaken.
fn unreadable_key() -> Text {
  is_unreadable = stored_text() is some(text) and reading.read_saved(text) is none
  if is_unreadable { board_key } else { set_aside_key }
}

pub fn unreadable_text() -> Text? {
  catch_up()
  Storage.get(:unsent, unreadable_key())
}

// Does nothing unless this is still the text that's there.
pub fn discard_unreadable(text: Str) {
  if unreadable_text() == text { _ = Storage.set(:unsent, unreadable_key(), none) }
}
