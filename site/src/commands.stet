// The keyboard's shortcuts.
import widgets/shortcuts { Command }
import ./entries
import ./help
import ./playback
import ./selection
import ./workspace

pub type Action = undo | redo | play | close_card | help

pub const all: List<Command<Action>> = [
  Command { id: :undo, label: "Undo", keys: "mod+z" },
  Command { id: :redo, label: "Redo", keys: "mod+shift+z" },
  Command { id: :play, label: "Play or pause", keys: "p" },
  Command { id: :close_card, label: "Close the card", keys: "escape" },
  Command { id: :help, label: "How it works", keys: "?" },
]

pub fn run(action: Action) {
  match action {
    :undo => workspace.step_back()
    :redo => workspace.step_forward()
    :play => playback.toggle()
    :close_card => close_card()
    :help => help.open()
  }
}

action close_card() {
  skip if running

  if selection.tech is none { return }
  entries.finish()
  await next_draw()
  selection.close()
}
