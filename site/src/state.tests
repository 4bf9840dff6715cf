// What a tab does once a save has failed, while another tab goes on saving.
import test_tabs { BrowserTab, css, open_tab }
import ./visiting { enter, storage_key, type_range }

with test_tabs

const overtaken_notice = "Another tab has changed the board, so this tab's changes can't be saved. "
  + "Download this tab's board to keep them, and then reload."

fn save_temperature(tab: BrowserTab, name: Str, best: Str, worst: Str) {
  tab.click("Revise {name}")
  type_range(tab, "temperature", best, worst)
  tab.click("Save")
}

fn temperature(tab: BrowserTab, id: Int) -> Text { tab.texts(css("#concept-{id} .figure"))[0] }

// The tab has a result for Vapor chamber that it couldn't store, and now there's room again.
fn open_after_a_failed_save() -> BrowserTab {
  tab = open_tab("/")
  enter(tab, "Cost limit", "25")
  tab.set_storage_full(true)
  save_temperature(tab, "Vapor chamber", "75", "76")
  tab.set_storage_full(false)
  tab
}

test "after a failed save, Undo and Redo spare another tab's result" {
  set_time_limit(120s)
  (first, second) = (open_after_a_failed_save(), open_tab("/"))
  save_temperature(second, "Louvered fins", "80", "81")
  for keys in ["ctrl+z", "ctrl+shift+z"] {
    first.press(keys)
    expect temperature(second, 4) == "80–81 °C"
  }

  for tab in [first, second] {
    tab.reload()
    expect temperature(tab, 4) == "80–81 °C"
  }
}

test "a tab that can no longer save says so, and its board can be downloaded" {
  set_time_limit(120s)
  (first, second) = (open_after_a_failed_save(), open_tab("/"))
  expect not first.is_visible(overtaken_notice)
  save_temperature(second, "Louvered fins", "80", "81")
  expect first.is_visible(overtaken_notice) and first.is_disabled("Undo")
  enter(first, "Cost limit", "27")
  expect temperature(second, 4) == "80–81 °C" and second.value("Cost limit") == "25"
  expect first.is_visible(overtaken_notice) and not second.is_visible(overtaken_notice)

  first.click("Download this tab's board")
  kept = reading.read_file(first.downloads()[0].text())
  expect kept.requirements.cost == 27 and kept.concepts[1].figures().temperature.worst == 76
  first.reload()
  expect first.browser_messages().has("Leave site?")
  expect temperature(first, 4) == "80–81 °C" and not first.is_visible(overtaken_notice)
}

test "with no other tab, saving resumes once there's room, and Undo works" {
  set_time_limit(120s)
  tab = open_after_a_failed_save()
  enter(tab, "Cost limit", "27")
  undone = each(0..=2)
  for _ in 0..undone { tab.click("Undo") }
  expect not tab.is_visible(overtaken_notice)
  tab.reload()
  expect tab.value("Cost limit") == if undone == 0 { "27" } else { "25" }
  expect temperature(tab, 1) == if undone == 2 { "74–79 °C" } else { "75–76 °C" }
}

test "reversing a failed change by hand leaves nothing for Undo to erase a result with" {
  set_time_limit(120s)
  (first, second) = (open_tab("/"), open_tab("/"))
  enter(first, "Cost limit", "25")
  first.set_storage_full(true)
  enter(first, "Cost limit", "26")
  first.set_storage_full(false)
  save_temperature(second, "Louvered fins", "80", "81")
  enter(first, "Cost limit", "25")
  expect temperature(first, 4) == "80–81 °C" and first.is_disabled("Undo")
}

fn open_unreadable_after_a_failed_save() -> BrowserTab {
  tab = open_tab("/")
  tab.store(:unsent, storage_key, "damaged")
  tab.set_storage_full(true)
  enter(tab, "Cost limit", "25")
  tab.set_storage_full(false)
  tab
}

test "after a failed save, discarding an unreadable board spares the one that has replaced it" {
  set_time_limit(120s)
  (first, second) = (open_unreadable_after_a_failed_save(), open_tab("/"))
  save_temperature(second, "Louvered fins", "80", "81")
  first.click("Discard it")
  first.click("Discard")
  second.reload()
  expect temperature(second, 4) == "80–81 °C"
  expect not first.is_visible("Discard it") and not second.is_visible("Discard it")
}

test "saving resumes once an unreadable board has been discarded, and no other tab is blamed" {
  set_time_limit(120s)
  tab = open_unreadable_after_a_failed_save()
  tab.click("Discard it")
  tab.click("Discard")
  enter(tab, "Noise limit", "50")
  expect not tab.is_visible(overtaken_notice)
  tab.reload()
  expect tab.value("Cost limit") == "25" and tab.value("Noise limit") == "50"
}
