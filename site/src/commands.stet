// The keyboard's shortcuts. Each is in one of two lists, and each list has its own listener.
import browser
import widgets/shortcuts { Command }
import ./entries
import ./help
import ./playback
import ./selection
import ./workspace

pub type Action = undo | redo | play | close_card | help

// `hear_undo_keys` takes these wherever the focus is.
const undo_keys: List<Command<Action>> = [
  Command { id: :undo, label: "Undo", keys: "mod+z" },
  Command { id: :redo, label: "Redo", keys: "mod+shift+z" },
]

// `hear_page_key` takes these, unless a dialog is open or a field or a list has a use for the key.
const page_keys: List<Command<Action>> = [
  Command { id: :play, label: "Play or pause", keys: "p" },
  Command { id: :close_card, label: "Close the card", keys: "escape" },
  Command { id: :help, label: "How it works", keys: "?" },
]

pub const all = undo_keys + page_keys

var listener = shortcuts.Listener()

pub fn hear_page_key(key: KeyEvent) {
  if @listener.press(key, page_keys) is some(action) { run(action) }
}

// Stet's listener would leave these to the browser in a field. But the browser has one history for
// all the fields, and would change a field that was left long ago.
task hear_undo_keys {
  document.on_keydown(key => run_if_undo_key(key), capture: true)
}

fn run_if_undo_key(key: KeyboardEvent) {
  keys = shortcuts.keys_of(KeyEvent {
    key: key.key,
    code: key.code,
    shift: key.shift_key,
    ctrl: key.ctrl_key,
    alt: key.alt_key,
    meta: key.meta_key,
  })

  command = undo_keys.first_where(it => it.keys == keys) else return
  key.prevent_default()
  key.stop_propagation()
  run(command.id)
}

fn run(action: Action) {
  match action {
    :undo if entries.has_typing() => entries.discard_typing()
    :undo => entries.unless_typing(workspace.undo)
    :redo => entries.unless_typing(workspace.redo)
    :play => playback.toggle()
    :close_card => close_card()
    :help => help.open()
  }
}

action close_card() {
  skip if running

  if selection.tech is none { return }
  await entries.enter_typing()
  selection.close()
}
