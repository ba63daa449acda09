// What the keyboard can do.
import widgets/shortcuts { Command }
import ./desk
import ./dialogs
import ./screens
import ./store

pub type Action = confirm | call_it_new | next | previous | add_receipt | undo | redo | help

const on_the_desk: List<Command<Action>> = [
  Command { id: :confirm, label: "Confirm the verdict", keys: "c" },
  Command { id: :call_it_new, label: "Call it new", keys: "n" },
  Command { id: :next, label: "Next receipt", keys: "j" },
  Command { id: :previous, label: "Previous receipt", keys: "k" },
]

const anywhere: List<Command<Action>> = [
  Command { id: :add_receipt, label: "Add a receipt", keys: "a" },
  Command { id: :undo, label: "Undo", keys: "mod+z" },
  Command { id: :redo, label: "Redo", keys: "mod+shift+z" },
  Command { id: :help, label: "Help", keys: "?" },
]

pub const all: List<Command<Action>> = on_the_desk + anywhere

var listener = shortcuts.Listener()

pub fn press(key: KeyEvent) {
  // A key that's held down mustn't confirm the whole queue.
  if key.repeat { return }

  available = if screens.current == :queue { all } else { anywhere }
  pressed = @listener.press(key, available) else return
  match pressed {
    :confirm => desk.confirm()
    :call_it_new => desk.call_it_new()
    :next => desk.step(1)
    :previous => desk.step(-1)
    :add_receipt => dialogs.open(:receipt(none))
    :undo => store.undo_change()
    :redo => store.redo_change()
    :help => dialogs.open(:help)
  }
}
