// Makes the shortcuts work in other keyboard layouts.
import unicode

// A key that types a letter which isn't Latin goes by its place on a US keyboard.
pub fn as_latin(event: KeyEvent) -> KeyEvent {
  if not event.key.chars.any(is_other_letter) { return event }
  if event.code == "Slash" and event.shift { return KeyEvent { ..event, key: "?" } }
  letter = event.code.strip_prefix("Key") else return event
  KeyEvent { ..event, key: letter.lower_ascii() }
}

// Some scripts, such as Thai and Devanagari, write their vowels as marks.
fn is_other_letter(typed: Char) -> Bool {
  (unicode.is_letter(typed) or unicode.mark_category(typed) is not none)
    and unicode.script(typed) is not :latin | :common | :inherited
}
