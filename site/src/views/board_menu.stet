// Whole boards: saving one to a file, opening one, and starting again.
import browser
import icons { Icon }
import json
import uploads
import widgets/dialog
import widgets/menus
import widgets/toasts
import ../example
import ../rules/board { Board }
import ../rules/reading { FileProblem }
import ../state

live is_example = state.current == example.laptop()

fn offer_to_replace(next: Board) {
  has_work = not (@is_example or state.current.is_blank())
  detail = "Undo can bring this one back, until the page is reloaded or another tab makes a change."
  if has_work
      and not await dialog.confirm("Replace this board?", detail: detail, accept: "Replace") {
    return
  }

  state.change(it => it = copy next)
}

action start_from(next: Board) {
  skip if running

  await offer_to_replace(next)
}

var chosen_file: File? = none

// This can't be an action of the file button, or `dialog.confirm` takes the page to have moved on
// once a file is chosen, and declines its own question.
task open_chosen_file {
  restart on @chosen_file

  file = copy @chosen_file else return
  await open_file(file)
  @chosen_file = none
}

fn open_file(file: File) {
  text = await Files.read_text(file) else ""
  opened = reading.read_file(text) catch problem {
    return toasts.show("{why_refused(problem)}, so nothing was changed.", kind: :error)
  }

  await offer_to_replace(opened)
}

fn why_refused(problem: FileProblem) -> Text {
  match problem {
    :not_a_board => "That file isn't a valid board"
    :blank_name => "That file has a concept with no name"
    :repeated_name(name) => "That file has two concepts named “{name}”"
  }
}

pub fn download() {
  Files.download(File([json.encode(state.current)], "cooling-funnel.json"))
}

pub view BoardMenu() {
  <uploads.FileButton
    class="ghost icon"
    aria-label="Open a board"
    data-tip="Open a board"
    accept=".json"
    multiple={false}
    on.files={@chosen_file = value.first()}
  >
    <Icon name={icons.folder_open}/>
  </uploads.FileButton>
  <menus.Menu class="ghost icon" aria-label="More">
    view label() { <Icon name={icons.ellipsis}/> }
    <menus.MenuItem on.click={download()}>"Download this board"</menus.MenuItem>
    <menus.MenuItem on.click={start_from(Board())}>"Start an empty board"</menus.MenuItem>
    <menus.MenuItem on.click={start_from(example.laptop())}>"Load the example"</menus.MenuItem>
  </menus.Menu>
}

pub view ExampleNotice() {
  if @is_example {
    <p class="example-notice muted">
      "This is an example with made-up figures. Try anything on it, or "
      <button class="link" on.click={start_from(Board())}>"start your own"</button> "."
    </p>
  }
}
