// The keyboard's shortcuts.
import unicode
import widgets/shortcuts

pub type Command =
  | next
  | previous
  | next_of_all
  | previous_of_all
  | unplant
  | undo
  | redo
  | restart
  | hint
  | levels
  | help
  | sound

pub const commands: List<shortcuts.Command<Command>> = [
  shortcuts.Command { id: :next, label: "Next choice", keys: "right" },
  shortcuts.Command { id: :previous, label: "Previous choice", keys: "left" },
  shortcuts.Command { id: :next_of_all, label: "Next, even if it's refused", keys: "shift+right" },
  shortcuts.Command {
    id: :previous_of_all,
    label: "Previous, even if it's refused",
    keys: "shift+left",
  },
  shortcuts.Command { id: :unplant, label: "Let go", keys: "escape" },
  shortcuts.Command { id: :undo, label: "Undo", keys: "z" },
  shortcuts.Command { id: :redo, label: "Redo", keys: "y" },
  shortcuts.Command { id: :restart, label: "Restart", keys: "r" },
  shortcuts.Command { id: :hint, label: "Hint", keys: "h" },
  shortcuts.Command { id: :levels, label: "Levels", keys: "l" },
  shortcuts.Command { id: :sound, label: "Sound on or off", keys: "m" },
  shortcuts.Command { id: :help, label: "Help", keys: "?" },
]

// Keys that people try out of habit, which the help doesn't need to list.
pub const habits: List<shortcuts.Command<Command>> = [
  shortcuts.Command { id: :next, label: "Next choice", keys: "down" },
  shortcuts.Command { id: :previous, label: "Previous choice", keys: "up" },
  shortcuts.Command { id: :undo, label: "Undo", keys: "mod+z" },
  shortcuts.Command { id: :redo, label: "Redo", keys: "mod+shift+z" },
]

// A key that types a letter which isn't Latin goes by its place on a US keyboard.
pub fn as_latin(event: KeyEvent) -> KeyEvent {
  if not event.key.chars.any(is_other_letter) { return event }
  if event.code == "Slash" and event.shift { return KeyEvent { ..event, key: "?" } }
  letter = event.code.strip_prefix("Key") else return event
  KeyEvent { ..event, key: letter.lower_ascii() }
}

// Some scripts, such as Thai and Devanagari, write their vowels as marks.
fn is_other_letter(typed: Char) -> Bool {
  (unicode.is_letter(typed) or unicode.mark_category(typed) is not none)
    and unicode.script(typed) is not :latin | :common | :inherited
}
