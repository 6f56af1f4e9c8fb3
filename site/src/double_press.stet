// A button that's pressed often goes, and leaves a board or another button in its place. This tells
// when a press on that is only the second half of a double press.
import browser

const hurry_ms = 500.0

// The second half is timed by its event's own stamp, since a busy page may be late to hear it.
data Press { button: Element, time_stamp: F64 }

// The button that a key last pressed.
var by_key: Press? = none

// A button that can still be pressed, as Undo can, has put nothing in its place.
fn Press.has_given_way(self) -> Bool { not @button.is_connected or @button.matches(":disabled") }

// This listens on the window, since no handler of the page's hears a click that closes a dialog.
pub fn watch_clicks() { window.on_click(event => hear_click(event), capture: true) }

// A key presses a button by a click that has no count, and so does Enter in its form's field.
fn hear_click(event: browser.PointerEvent) {
  button = event.target?.as<Element>()?.closest("button") else return
  press = Press { button, time_stamp: window.performance.now() }
  @by_key = if event.detail == 0 { press } else { none }
}

// A key that's still held counts too, however long ago it came down.
pub fn is_second_key(event: KeyEvent) -> Bool {
  first = @by_key else return false
  event.key is "Enter" | " "
    and not event.in_text_field
    and first.has_given_way()
    and (event.repeat or event.time_stamp - first.time_stamp < hurry_ms)
}

// Keeps a second key from pressing a button. The page and each dialog have to call this.
pub fn hear_key(event: KeyEvent) {
  if is_second_key(event) {
    event.prevent_default()
  } else if event.key is "Enter" | " " | "Tab" {
    forget_key()
  }
}

// Once the player has chosen what to press next, that press is meant.
pub fn forget_key() { @by_key = none }
