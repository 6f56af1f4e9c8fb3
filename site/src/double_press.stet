// A button that's pressed often goes, and leaves a board or another button in its place. This tells
// when a press on that is only the second half of a double press. Stet itself drops a second click
// on a button, but not one on a canvas, or a second key.
import browser
import ./point { Point }

const hurry_ms = 500.0

// How far apart the two halves may land, in pixels.
const mouse_slip = 16.0
const finger_slip = 32.0

// `button` may also be a dialog, which a click outside closes. `place` is none for a key.
data ButtonPress { button: Element, place: Point?, time_stamp: F64 }

var last_press: ButtonPress? = none

// This listens on the window, since no handler of the page's hears a click that closes a dialog.
pub fn watch_clicks() { window.on_click(event => hear_click(event), capture: true) }

// A key presses a button by a click that has no count, and so does Enter in its form's field.
fn hear_click(event: browser.PointerEvent) {
  press = ButtonPress {
    button: event.target?.as<Element>()?.closest("button, dialog") else return,
    place: if event.detail == 0 { none } else { Point { x: event.client_x, y: event.client_y } },
    time_stamp: window.performance.now(),
  }

  if is_stray(press) { event.stop_propagation() } else { @last_press = press }
}

// If the mouse slips, the browser counts two single clicks, and Stet lets both through. So a button
// that changes the game or the layout is guarded, and ignores the second if it has just appeared.
pub view GuardedButton(children: view(), ...button) {
  <button data-guarded="" ...>children()</button>
}

// Guards every button that's inside it.
pub view GuardedGroup(children: view(), ...div) {<div data-guarded="" ...>children()</div>}

fn is_stray(click: ButtonPress) -> Bool {
  press = @last_press else return false
  click.button.closest("[data-guarded]") is not none
    and press.is_near(click.place else return false, mouse_slip)
    and press.is_just_before(click.time_stamp)
    and (press.has_given_way() or (click.is_in_dialog() and not press.is_in_dialog()))
}

// A button that can still be pressed, as Undo can, has put nothing in its place.
fn ButtonPress.has_given_way(self) -> Bool {
  not @button.is_connected or @button.matches(":disabled")
}

fn ButtonPress.is_in_dialog(self) -> Bool { @button.closest("dialog") is not none }
fn ButtonPress.is_just_before(self, time_stamp: F64) -> Bool { time_stamp - @time_stamp < hurry_ms }

fn ButtonPress.is_near(self, other: Point, slip: F64) -> Bool {
  @place is some(place) and place.distance_to(other) <= slip
}

// For a pointer that comes down on a board. The time is the event's own, since the page may have
// been busy with the first half.
pub fn is_second_click(event: PointerEvent) -> Bool {
  press = @last_press else return false
  slip = if event.touch or event.pen { finger_slip } else { mouse_slip }
  press.is_near(Point { x: event.client_x, y: event.client_y }, slip)
    and press.is_just_before(event.time_stamp)
    and press.has_given_way()
}

// A key that's still held counts too, however long ago it came down.
pub fn is_second_key(event: KeyEvent) -> Bool {
  press = @last_press else return false
  press.place is none
    and event.key is "Enter" | " "
    and not event.in_text_field
    and press.has_given_way()
    and (event.repeat or press.is_just_before(event.time_stamp))
}

// Keeps a second key from pressing a button. The page and each dialog have to call this.
pub fn hear_key(event: KeyEvent) {
  if is_second_key(event) {
    event.prevent_default()
  } else if event.key is "Enter" | " " | "Tab" {
    forget()
  }
}

// Once the player has chosen something else, the next press is meant.
pub fn forget() { @last_press = none }
