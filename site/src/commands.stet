// The keyboard's shortcuts.
import widgets/shortcuts

pub type Command = next | previous | unplant | undo | redo | restart | hint | levels

pub const commands: List<shortcuts.Command<Command>> = [
  shortcuts.Command { id: :next, label: "Next choice", keys: "right" },
  shortcuts.Command { id: :previous, label: "Previous choice", keys: "left" },
  shortcuts.Command { id: :unplant, label: "Let go", keys: "escape" },
  shortcuts.Command { id: :undo, label: "Undo", keys: "z" },
  shortcuts.Command { id: :redo, label: "Redo", keys: "y" },
  shortcuts.Command { id: :restart, label: "Restart", keys: "r" },
  shortcuts.Command { id: :hint, label: "Hint", keys: "h" },
  shortcuts.Command { id: :levels, label: "Levels", keys: "l" },
]
