// The keyboard's shortcuts.
import browser
import widgets/shortcuts { Command }
import ./entries
import ./help
import ./playback
import ./selection
import ./workspace

pub type Action = undo | redo | play | close_card | help

pub const all: List<Command<Action>> = [
  Command { id: :undo, label: "Undo", keys: "mod+z" },
  Command { id: :redo, label: "Redo", keys: "mod+shift+z" },
  Command { id: :play, label: "Play or pause", keys: "p" },
  Command { id: :close_card, label: "Close the card", keys: "escape" },
  Command { id: :help, label: "How it works", keys: "?" },
]

pub fn run(action: Action) {
  match action {
    :undo if entries.has_typing() => entries.discard_typing()
    :undo => entries.unless_typing(workspace.undo)
    :redo => entries.unless_typing(workspace.redo)
    :play => playback.toggle()
    :close_card => close_card()
    :help => help.open()
  }
}

// Shortcuts aren't heard in a dialog, and leave Undo and Redo to the browser in a field. But the
// browser has one history for all the fields, and would change a field that was left long ago.
task hear_undo_everywhere {
  document.on_keydown(key => run_if_undo_or_redo(key), capture: true)
}

fn run_if_undo_or_redo(key: KeyboardEvent) {
  keys = shortcuts.keys_of(KeyEvent {
    key: key.key,
    code: key.code,
    shift: key.shift_key,
    ctrl: key.ctrl_key,
    alt: key.alt_key,
    meta: key.meta_key,
  })

  command = all.first_where(it => it.keys == keys and it.id is :undo | :redo) else return
  key.prevent_default()
  key.stop_propagation()
  run(command.id)
}

action close_card() {
  skip if running

  if selection.tech is none { return }
  await entries.enter_typing()
  selection.close()
}
