// The canvas under both boards, the game's and the editor's. It follows one mouse button or finger
// at a time, drops the second half of a double press, and tells its board what's left.
import browser
import ./camera { Camera }
import ./double_press
import ./paint/brush { Pen }
import ./point { Point }
import ./stage { Scenery }
import ./terrain { Terrain }

// A press that stays this near to where it came down, in spots, is a click and not a drag.
const wobble = 0.3

// Where the pointer is in the picture. A hand that's pressing and has slipped only a little is
// steady, and its place is still where it came down.
pub data Pointer { place: Point, is_steady: Bool }

// A button or a finger that's down, and where it came down.
data Press { pointer_id: Int, place: Point }

fn is_page_too_tall() -> Bool {
  root = document.document_element
  root.scroll_height > root.client_height
}

// A press ends in `on.release`, or in `on.interrupt` if the browser takes it over. `on.point` comes
// with or without a press, and `on.pick_key` is Enter or Space.
pub view Surface(
  terrain: Frozen<Terrain>,
  scenery: fn() -> Scenery,
  paint: later nonblocking fn(Pen, Camera, F64),
  on.press: Point,
  on.point: Pointer,
  on.release: Pointer,
  on.interrupt,
  on.mouse_leave,
  on.pick_key,
  ...canvas,
) {
  var press: Press? = none

  fn place_of(event: PointerEvent) -> Point {
    camera = Camera.fitting(terrain.value, Point { x: event.width, y: event.height })
    camera.to_picture(Point { x: event.x, y: event.y })
  }

  fn pointer_of(event: PointerEvent) -> Pointer {
    place = place_of(event)
    if @press is some(held) and place.distance_to(held.place) < wobble {
      return Pointer { place: held.place, is_steady: true }
    }

    Pointer { place, is_steady: false }
  }

  fn is_extra_finger(event: PointerEvent) -> Bool {
    @press is some(held) and held.pointer_id != event.id
  }

  fn begin_press(event: PointerEvent) {
    if event.button != 0 or is_extra_finger(event) or double_press.is_second_click(event) { return }
    double_press.forget()
    place = place_of(event)
    @press = Press { pointer_id: event.id, place }
    on.press(place)
  }

  fn end_press(event: PointerEvent) {
    if @press?.pointer_id != event.id { return }
    pointer = pointer_of(event)
    @press = none
    on.release(pointer)
  }

  fn cancel_press(event: PointerEvent) {
    if is_extra_finger(event) { return }
    @press = none
    on.interrupt()
  }

  fn pick_by_key(event: KeyEvent) {
    if not double_press.is_second_key(event) { on.pick_key() }
  }

  <canvas
    id="board"
    role="application"
    tabindex="0"
    on.mount={
      await stage.animate(
        element,
        () => scenery(),
        (pen, camera, seconds) => paint(pen, camera, seconds),
      )
    }
    on.keydown.enter.prevent={pick_by_key(event)}
    on.keydown.space.prevent={pick_by_key(event)}
    on.pointerdown={begin_press(event)}
    on.pointermove={if not is_extra_finger(event) { on.point(pointer_of(event)) }}
    on.pointerup={end_press(event)}
    on.pointercancel={cancel_press(event)}
    on.pointerleave={if not event.touch { on.mouse_leave() }}
    // The board may fill the window, so a finger that slides has to scroll a page that's too tall.
    on.touchstart={if not is_page_too_tall() { event.prevent_default() }}
    ...
  ></canvas>
}
