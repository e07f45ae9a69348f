// What the toolbar's buttons and their shortcuts do.
import widgets/shortcuts
import ./desk

pub type Dialog = outline | book | paste | help
pub type Action = undo | redo | show(Dialog)

pub var open_dialog: Dialog? = none
var listener = shortcuts.Listener()

pub const all: List<shortcuts.Command<Action>> = [
  shortcuts.Command { id: Action.undo, label: "Undo", keys: "mod+z" },
  shortcuts.Command { id: Action.redo, label: "Redo", keys: "mod+shift+z" },
  shortcuts.Command { id: Action.show(:outline), label: "Outline", keys: "o" },
  shortcuts.Command { id: Action.show(:book), label: "Your book", keys: "b" },
  shortcuts.Command { id: Action.show(:help), label: "How it works", keys: "?" },
]

pub fn run(command: Action) {
  match command {
    :undo => desk.step_back()
    :redo => desk.step_forward()
    :show(dialog) => @open_dialog = dialog
  }
}

pub fn press(key: KeyEvent) {
  if @listener.press(key, all) is some(command) { run(command) }
}

pub fn close_dialog() { @open_dialog = none }
