// What becomes of a saved board that the page can't read as it is.
import json
import test_tabs { BrowserTab, open_tab, css }
import ../example
import ../visiting {
  enter, figures_of, findings, names_in, save_range, says_it_is_overtaken, store_text,
}

with test_tabs

test "a board that was saved with a repeated name still opens, and can be changed" {
  tab = open_tab("/")
  store_text(tab, json.encode(example.laptop()).replace("Dual blowers", "Twin heat pipes"))
  tab.click("Drop Pin fin array")
  tab.reload()
  expect names_in(tab, "measured") == ["Twin heat pipes", "Twin heat pipes 2"]
  expect findings(tab, 8) == ["Dropped for Twin heat pipes."]
}

test "an unreadable board stays on offer, whatever is done, until it's discarded" {
  set_time_limit(120s)
  tab = open_tab("/")
  store_text(tab, "damaged")
  tab.click(each("Restore Skived copper block", "start your own", "Board"))
  if tab.is_enabled("Undo") and each(false, true) { tab.click("Undo") }
  if each(false, true) { tab.reload() }
  expect tab.is_visible("The board that was saved in this browser couldn't be read.")
  for button in ["Download it", "Discard it", "Cancel", "Download it"] { tab.click(button) }
  expect tab.downloads().map(it => it.text()) == ["damaged", "damaged"]

  cards = tab.texts(css(".concept"))
  tab.click("Discard it")
  tab.click("Discard")
  expect not tab.is_visible("Download it")
  tab.reload()
  expect not tab.is_visible("Download it") and tab.texts(css(".concept")) == cards
}

fn open_unreadable_after_a_failed_save() -> BrowserTab {
  tab = open_tab("/")
  store_text(tab, "damaged")
  tab.set_storage_full(true)
  enter(tab, "Cost limit", "25")
  tab.set_storage_full(false)
  tab
}

test "after a failed save, discarding an unreadable board spares the one that has replaced it" {
  set_time_limit(120s)
  (first, second) = (open_unreadable_after_a_failed_save(), open_tab("/"))
  save_range(second, "Louvered fins", "temperature", "80", "81")
  first.click("Discard it")
  first.click("Discard")
  second.reload()
  expect figures_of(second, 4)[0] == "80–81 °C"
  expect not first.is_visible("Discard it") and not second.is_visible("Discard it")
}

test "saving resumes once an unreadable board has been discarded, and no other tab is blamed" {
  set_time_limit(120s)
  tab = open_unreadable_after_a_failed_save()
  tab.click("Discard it")
  tab.click("Discard")
  enter(tab, "Noise limit", "50")
  expect not says_it_is_overtaken(tab)
  tab.reload()
  expect tab.value("Cost limit") == "25" and tab.value("Noise limit") == "50"
}
