// The editor's canvas: what's painted on it, and the pointer's picks.
import browser
import page
import ../camera { Camera }
import ../double_press
import ../game
import ../paint/brush { Pen }
import ../paint/figures
import ../paint/ground
import ../paint/light
import ../paint/marks
import ../paint/sidewinder
import ../point { Point, center_of }
import ../pose
import ../stage { Scenery, wobble }
import ./cursor { Way, spot_at }
import ./editor

// A button or a finger that's down, and where it came down.
data Press { pointer: Int, place: Point }

var press: Press? = none

live scenery = Scenery { sketch: editor.layout.sketch(), hour: game.level.hour }

fn paint(pen: Pen, camera: Camera, seconds: F64) {
  (sun, now) = (light.at(game.level.hour), pose.at_rest(editor.desert))
  ground.paint_burrows(pen, editor.desert.terrain.value, sun)
  figures.paint(pen, now.figures, sun, seconds)
  sidewinder.paint(pen, now.joints, sun, seconds)
  marks.paint_new_snake(pen, camera, editor.picked.map(center_of))
  if editor.cursor is some(spot) { marks.paint_cursor(pen, center_of(spot)) }
}

// A hand that slips a little is still where it came down.
fn place_of(event: PointerEvent) -> Point {
  place = stage.place_of(event, editor.desert.terrain.value)
  if @press is some(held) and place.distance_to(held.place) < wobble { held.place } else { place }
}

fn is_extra_finger(event: PointerEvent) -> Bool {
  @press is some(held) and held.pointer != event.id
}

fn begin_press(event: PointerEvent) {
  if event.button != 0 or is_extra_finger(event) or double_press.is_second_click(event) { return }
  double_press.forget()
  @press = Press { pointer: event.id, place: place_of(event) }
  follow(event)
}

fn follow(event: PointerEvent) {
  if not is_extra_finger(event) { editor.aim(spot_at(editor.layout, place_of(event))) }
}

fn end_press(event: PointerEvent) {
  if @press?.pointer != event.id { return }
  if spot_at(editor.layout, place_of(event)) is some(spot) { editor.pick(spot) }
  @press = none
}

fn cancel_press(event: PointerEvent) {
  if is_extra_finger(event) { return }
  @press = none
  editor.aim(none)
}

// The board takes the focus, so that Enter picks there and doesn't press a button.
pub fn step(way: Way) {
  Window.focus("board")
  from = editor.cursor else return editor.aim(editor.layout.pieces.keys()[0])
  box = page.rect("#board") else return
  camera = Camera.fitting(editor.desert.terrain.value, Point { x: box.width, y: box.height })
  editor.aim(
    cursor.next_to(
      editor.layout,
      from,
      if camera.is_turned { cursor.on_turned_board(way) } else { way },
    )
  )
}

fn pick_aimed(event: KeyEvent) {
  if double_press.is_second_key(event) { return }
  if editor.cursor is some(spot) { editor.pick(spot) }
}

pub view Easel() {
  <canvas
    id="board"
    role="application"
    aria-label="Your level. The arrow keys choose a spot, and Enter picks it."
    tabindex="0"
    autofocus
    on.keydown.enter.prevent={pick_aimed(event)}
    on.keydown.space.prevent={pick_aimed(event)}
    class.pointing={editor.cursor is not none}
    on.mount={
      @press = none
      await stage.animate(
        element,
        () => @scenery,
        (pen, camera, seconds) => paint(pen, camera, seconds),
      )
    }
    on.pointerdown={begin_press(event)}
    on.pointermove={follow(event)}
    on.pointerup={end_press(event)}
    // A finger that slides scrolls a page that's too tall, and otherwise picks where it's lifted.
    on.touchstart={if not stage.is_page_too_tall() { event.prevent_default() }}
    on.pointercancel={cancel_press(event)}
    on.pointerleave={if not event.touch { editor.aim(none) }}
  ></canvas>
}
