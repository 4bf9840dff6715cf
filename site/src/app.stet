import icons { Icon }
import widgets/dialog
import widgets/shortcuts { Command }
import widgets/tabs
import widgets/toasts
import widgets/tooltips
import ./state
import ./views/board_menu { BoardMenu, ExampleNotice }
import ./views/columns { Columns }
import ./views/editor { Editor }
import ./views/funnel { Funnel }
import ./views/limits { Limits }
import ./views/matchups { Matchups }
import ./views/navigation { Tab }
import ./views/next_test { NextTest }
import ./views/parts { AskBeforeLeaving }
import ./views/range_map { RangeMap }
import ./views/settings
import ./views/shortlisting { Shortlisting }
import ./views/storage_alerts { OvertakenAlert, UnreadableAlert }

// The board is saved in one place, which takes care not to write over another tab's work.
claim never uses Storage.set except [state.save, state.discard_unreadable]

type Shortcut = add | undo | redo

const commands = [
  Command { id: Shortcut.add, label: "Add concept", keys: "n" },
  Command { id: Shortcut.undo, label: "Undo", keys: "mod+z" },
  Command { id: Shortcut.redo, label: "Redo", keys: "mod+shift+z" },
]

var listener = shortcuts.Listener()

fn press(key: KeyEvent) {
  match @listener.press(key, commands) else return {
    :add => editor.add()
    :undo => state.undo()
    :redo => state.redo()
  }
}

view Page() {
  <main on.keydown={press(event)}>
    <Masthead/>
    <OvertakenAlert/>
    <UnreadableAlert/>
    <ExampleNotice/>
    <div class="overview">
      <div class="stack"><Funnel/><Limits/></div>
      <NextTest/>
    </div>
    <tabs.Tabs
      id="views"
      aria-label="Views"
      items={Tab.all}
      selected={navigation.tab}
      on.select={navigation.show(value)}
    >
      view label(tab) { {tab.label} }
    </tabs.Tabs>
    <tabs.Panel id="views">
      match navigation.tab {
        :board => <Columns/>
        :contests => <Matchups/>
        :map => <RangeMap/>
        :shortlist => <Shortlisting/>
      }
    </tabs.Panel>
    <Editor/>
    <AskBeforeLeaving has_unsaved_work={state.has_failed_to_save or settings.has_unsaved_rate}/>
    <dialog.ConfirmDialog/>
    <toasts.ToastList/>
    <tooltips.Tooltips/>
  </main>
}

view Masthead() {
  <header class="masthead">
    <Icon name={icons.fan}/>
    <hgroup>
      <h1>"Cooling Design Funnel"</h1>
      <p class="muted wide-only">
        "Drop an idea only when a rival beats it despite the uncertainty in both."
      </p>
    </hgroup>
    <div class="tools">
      <button
        class="ghost icon"
        aria-label="Undo"
        data-tip="Undo"
        disabled={not state.history.can_undo()}
        on.click={state.undo()}
      >
        <Icon name={icons.undo_2}/>
      </button>
      <button
        class="ghost icon"
        aria-label="Redo"
        data-tip="Redo"
        disabled={not state.history.can_redo()}
        on.click={state.redo()}
      >
        <Icon name={icons.redo_2}/>
      </button>
      <BoardMenu/>
      <button data-tip="Add concept" data-tip-keys="N" on.click={editor.add()}>
        <Icon name={icons.plus}/>"Add concept"
      </button>
    </div>
  </header>
}
