// The canvas: the loop that paints it, and the pointer's gestures on it.
import browser
import ./camera { Camera }
import ./choices { Choice }
import ./game
import ./paint/brush { Pen }
import ./paint/ground
import ./paint/light
import ./point { Point }
import ./scene

// A button or a finger that's down, with the place and the choice that it came down on.
data Press { pointer: Int, place: Point, began_on: Choice? }

// A press that stays this near to where it came down, in spots, is a click and not a drag.
const wobble = 0.3

var press: Press? = none

fn place_of(event: PointerEvent) -> Point {
  camera = Camera.fitting(game.desert.terrain.value, Point { x: event.width, y: event.height })
  camera.to_picture(Point { x: event.x, y: event.y })
}

fn choice_under(event: PointerEvent) -> Choice? {
  place = place_of(event)
  if @press is some(held) and place.distance_to(held.place) < wobble {
    // Planting puts new targets around the pointer, and the same click mustn't pick one of those.
    if held.began_on is some(:plant(_)) { return none }
    return choices.choice_at(game.targets, held.place)
  }

  choices.choice_at(game.targets, place)
}

fn is_extra_finger(event: PointerEvent) -> Bool {
  @press is some(held) and held.pointer != event.id
}

// A segment is planted as soon as it's pressed, so that one drag can make a whole move.
fn begin_press(event: PointerEvent) {
  if event.button != 0 or is_extra_finger(event) { return }
  place = place_of(event)
  choice = choices.choice_at(game.targets, place)
  @press = Press { pointer: event.id, place, began_on: choice }
  if choice is some(:plant(segment)) { game.choose(:plant(segment)) } else { game.aim(choice) }
}

// The board may fill the window, so a finger on bare sand scrolls a page that's too tall. Any other
// touch is the game's. The browser sends this event just after the one that begins the press.
fn is_scrolling_touch() -> Bool {
  root = document.document_element
  @press?.began_on is none and root.scroll_height > root.client_height
}

fn follow(event: PointerEvent) {
  if not is_extra_finger(event) { game.aim(choice_under(event)) }
}

fn end_press(event: PointerEvent) {
  if is_extra_finger(event) { return }
  began_on = (@press else return).began_on
  choice = choice_under(event)
  @press = none
  game.aim(choice)
  match (began_on, choice) {
    (_, some(:make(move))) => game.choose(:make(move))
    (some(:unplant), some(:unplant)) | (none, none) => game.choose(:unplant)
    else => game.aim(none)
  }
}

fn cancel_press(event: PointerEvent) {
  if is_extra_finger(event) { return }
  @press = none
  game.aim(none)
}

// All that the ground's picture depends on.
data Setting { sketch: Text, size: Point, density: F64 }

fn setting_of(canvas: HTMLCanvasElement) -> Setting {
  Setting {
    sketch: game.level.sketch,
    size: Point { x: F64(canvas.client_width), y: F64(canvas.client_height) },
    density: min(window.device_pixel_ratio, 2.0),
  }
}

// The ground takes a while to paint, so it's kept on a second canvas until its setting changes.
fn animate(canvas: HTMLCanvasElement) {
  backdrop = document.create_element("canvas")
  var milliseconds = 0.0
  loop {
    setting = setting_of(canvas)
    terrain = game.desert.terrain
    camera = Camera.fitting(terrain.value, setting.size)
    ground_pen = brush.prepare(backdrop, camera, setting.density)
    ground.paint(ground_pen, terrain.value, camera, light.at(game.level.hour))

    pen = brush.prepare(canvas, camera, setting.density)
    loop {
      cover(pen, backdrop)
      scene.paint(pen, camera, if game.prefers_stillness() { 0.0 } else { milliseconds / 1000.0 })
      milliseconds = await Window.next_frame()

      // A browser that's short of memory may wipe a canvas, which also resets its pen.
      if setting_of(canvas) != setting or pen.get_transform().is_identity { break }
    }
  }
}

fn cover(pen: Pen, backdrop: HTMLCanvasElement) {
  pen.save()
  pen.reset_transform()
  pen.draw_image(backdrop, 0, 0)
  pen.restore()
}

pub view Board() {
  <canvas
    id="board"
    role="application"
    aria-label="The desert. The arrow keys choose, and Enter picks."
    tabindex="0"
    on.keydown.enter.prevent={game.choose_aimed()}
    on.keydown.space.prevent={game.choose_aimed()}
    class.pointing={game.aimed is not none}
    on.mount={await animate(element)}
    on.pointerdown={begin_press(event)}
    on.pointermove={follow(event)}
    on.pointerup={end_press(event)}
    on.touchstart={if not is_scrolling_touch() { event.prevent_default() }}
    // A tap would otherwise end in a click on whatever it has just brought up under the finger.
    on.touchend={event.prevent_default()}
    on.pointercancel={cancel_press(event)}
    on.pointerleave={if not event.touch { game.aim(none) }}
  ></canvas>
}
