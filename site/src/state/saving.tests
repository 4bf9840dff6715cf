// What a tab does once a save has failed, while another tab goes on saving.
import json
import random
import test_tabs { BrowserTab, css, open_tab, role }
import ../rules/board { Board }
import ../rules/figures { Hundredths }
import ../rules/reading
import ../visiting {
  asks_on_reload, choose_from_menu, enter, figures_of, names_in, save_elsewhere, save_range,
  says_it_is_overtaken, store_text, text_in_storage,
}

with test_tabs

// The tab has a result for Vapor chamber that it couldn't store, and now there's room again.
fn open_after_a_failed_save() -> BrowserTab {
  tab = open_tab("/")
  enter(tab, "Cost limit", "25")
  tab.set_storage_full(true)
  save_range(tab, "Vapor chamber", "temperature", "75", "76")
  tab.set_storage_full(false)
  tab
}

test "the browser asks before a reload loses changes that it couldn't store" {
  tab = open_tab("/")
  tab.set_storage_full(true)
  enter(tab, "Cost limit", "25")
  is_still_full = each(true, false)
  tab.set_storage_full(is_still_full)
  enter(tab, "Noise limit", "50")
  expect asks_on_reload(tab) == is_still_full
  expect is_still_full or tab.value("Cost limit") == "25"
}

test "after a failed save, Undo and Redo spare another tab's result" {
  set_time_limit(120s)
  (first, second) = (open_after_a_failed_save(), open_tab("/"))
  save_range(second, "Louvered fins", "temperature", "80", "81")
  for keys in ["ctrl+z", "ctrl+shift+z"] {
    first.press(keys)
    expect figures_of(second, 4)[0] == "80–81 °C"
  }

  for tab in [first, second] {
    tab.reload()
    expect figures_of(tab, 4)[0] == "80–81 °C"
  }
}

test "a tab that can no longer save says so, and its board can be downloaded" {
  set_time_limit(120s)
  (first, second) = (open_after_a_failed_save(), open_tab("/"))
  expect not says_it_is_overtaken(first)
  save_range(second, "Louvered fins", "temperature", "80", "81")
  expect says_it_is_overtaken(first) and first.is_disabled("Undo")
  enter(first, "Cost limit", "27")
  expect figures_of(second, 4)[0] == "80–81 °C" and second.value("Cost limit") == "25"
  expect says_it_is_overtaken(first) and not says_it_is_overtaken(second)

  first.click("Download this tab's board")
  kept = reading.read_file(first.downloads()[0].text())
  expect kept.requirements.cost == 27 and kept.concepts[1].figures().temperature.worst == 76
  expect asks_on_reload(first)
  expect figures_of(first, 4)[0] == "80–81 °C" and not says_it_is_overtaken(first)
}

test "a tab that can no longer save keeps its changes, and its Undo, to itself" {
  set_time_limit(120s)
  (first, second) = (open_after_a_failed_save(), open_tab("/"))
  save_range(second, "Louvered fins", "temperature", "80", "81")
  first.click("Drop Pin fin array")
  expect names_in(first, "dropped") == ["Skived copper block", "Pin fin array"]
  expect names_in(second, "dropped") == ["Skived copper block"]
  first.click("Undo")
  expect names_in(first, "dropped") == ["Skived copper block"] and first.is_disabled("Undo")
  expect figures_of(first, 1)[0] == "75–76 °C"

  choose_from_menu(first, "Start an empty board")
  first.click("Replace")
  expect first.count(css(".concept")) == 0 and second.count(css(".concept")) == 9
  expect figures_of(second, 4)[0] == "80–81 °C"
  first.click("Map")
  expect says_it_is_overtaken(first)
}

test "with no other tab, saving resumes once there's room, and Undo works" {
  set_time_limit(120s)
  tab = open_after_a_failed_save()
  enter(tab, "Cost limit", "27")
  undone = each(0..=2)
  for _ in 0..undone { tab.click("Undo") }
  expect not says_it_is_overtaken(tab)
  tab.reload()
  expect tab.value("Cost limit") == if undone == 0 { "27" } else { "25" }
  expect figures_of(tab, 1)[0] == if undone == 2 { "74–79 °C" } else { "75–76 °C" }
}

test "reversing a failed change by hand leaves nothing for Undo to erase a result with" {
  set_time_limit(120s)
  (first, second) = (open_tab("/"), open_tab("/"))
  enter(first, "Cost limit", "25")
  first.set_storage_full(true)
  enter(first, "Cost limit", "26")
  first.set_storage_full(false)
  save_range(second, "Louvered fins", "temperature", "80", "81")
  enter(first, "Cost limit", "25")
  expect figures_of(first, 4)[0] == "80–81 °C" and first.is_disabled("Undo")
}

type Step = change | undo | redo | start_again | discard | fill_or_free | save_elsewhere

fn stored_board(tab: BrowserTab) -> Board? { reading.read_saved(try text_in_storage(tab)) }

fn click_if_offered(tab: BrowserTab, button: Str) {
  if tab.is_visible(role(:button, button)) { tab.click(button) }
}

// The other tab's work is a weight limit, which this tab may only replace once it has shown it.
fn play_after_a_failed_save(tab: BrowserTab, edit rng: random.Rng) {
  var is_full = true, is_heard = true, theirs: Int? = none
  tab.set_storage_full(is_full)
  enter(tab, "Cost limit", "3")
  overtaken_at = rng.below(4)
  for turn in 0..8 {
    match if turn == overtaken_at { Step.save_elsewhere } else { Step.all[rng.below(7)] } {
      :change => {
        cost = rng.below(3)
        is_new = tab.value("Cost limit") != "{cost}"
        enter(tab, "Cost limit", "{cost}")
        is_in_step = stored_board(tab)?.requirements.cost?.units
          == 100 * (tab.value("Cost limit").to_int() else -1)
        expect is_in_step or is_full or not is_new or says_it_is_overtaken(tab)
      }
      :undo => tab.press_in("Board", "ctrl+z")
      :redo => tab.press_in("Board", "ctrl+shift+z")
      // Any tab may replace the whole board when it's told to, with what it hasn't yet heard of.
      :start_again => if is_heard {
        if theirs is some(limit) and tab.value("Weight limit") == "{limit}" { theirs = none }
        choose_from_menu(tab, "Start an empty board")
        click_if_offered(tab, "Replace")
      }
      :discard => for button in ["Discard it", "Discard"] { click_if_offered(tab, button) }
      :fill_or_free => {
        is_full = not is_full
        tab.set_storage_full(is_full)
      }
      :save_elsewhere => {
        var board = stored_board(tab) else Board()
        board.set_limit(:weight, Hundredths.units(100 * turn))
        board.set_limit(:cost, 9)
        is_heard = rng.below(2) == 0
        save_elsewhere(tab, board, is_heard: is_heard)
        theirs = turn
      }
    }

    if theirs is some(limit) {
      expect stored_board(tab)?.requirements.weight?.units == 100 * limit
    }
  }
}

test "after a failed save, no steps lose another tab's work, or stop saving without a word" {
  set_time_limit(120s)
  var rng = random.new(each(0..12))
  tab = open_tab("/")
  for first in [json.encode(Board()), "damaged", json.encode(Board())] {
    tab.set_storage_full(false)
    store_text(tab, first)
    tab.reload()
    play_after_a_failed_save(tab, edit rng)
  }
}
