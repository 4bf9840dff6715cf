// What the page says when something is wrong with the board that the browser keeps.
import browser
import widgets/dialog
import ../state
import ./board_menu

pub view OvertakenAlert() {
  if state.is_overtaken {
    <div class="alert danger overtaken" role="alert">
      <span>
        "Another tab has changed the board, so this tab's changes can't be saved. "
        "Download this tab's board to keep them, and then reload."
      </span>
      <button class="small" on.click={board_menu.download()}>"Download this tab's board"</button>
    </div>
  }
}

pub view UnreadableAlert() {
  if state.has_unreadable {
    <div class="alert warning unreadable" role="alert">
      <span>"The board that was saved in this browser couldn't be read."</span>
      <button class="small" on.click={download_unreadable()}>"Download it"</button>
      <button class="small" on.click={discard_unreadable()}>"Discard it"</button>
    </div>
  }
}

fn download_unreadable() {
  text = state.unreadable_text() else return
  Files.download(File([text], "cooling-funnel-unreadable.json"))
}

action discard_unreadable() {
  skip if running

  text = state.unreadable_text() else return
  question = "Discard the board that couldn't be read?"
  if await dialog.confirm(
    question,
    detail: "This can't be undone.",
    accept: "Discard",
    is_destructive: true,
  ) {
    state.discard_unreadable(text)
  }
}
