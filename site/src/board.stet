// The game's canvas, and the pointer's gestures on it.
import browser
import ./choices { Choice }
import ./double_press
import ./game
import ./point { Point }
import ./scene
import ./stage { Scenery, wobble }

// A button or a finger that's down, with the place and the choice that it came down on.
data Press { pointer: Int, place: Point, began_on: Choice? }

var press: Press? = none

fn place_of(event: PointerEvent) -> Point { stage.place_of(event, game.desert.terrain.value) }

fn choice_under(event: PointerEvent) -> Choice? {
  place = place_of(event)
  if @press is some(held) and place.distance_to(held.place) < wobble {
    // Planting puts new targets around the pointer, and the same click mustn't pick one of those.
    if held.began_on is some(:plant(_)) { return none }
    return choices.choice_at(game.targets, held.place)
  }

  choices.choice_at(game.targets, place)
}

fn is_extra_finger(event: PointerEvent) -> Bool {
  @press is some(held) and held.pointer != event.id
}

// A segment is planted as soon as it's pressed, so that one drag can make a whole move.
fn begin_press(event: PointerEvent) {
  if event.button != 0 or is_extra_finger(event) or double_press.is_second_click(event) { return }
  double_press.forget()
  place = place_of(event)
  choice = choices.choice_at(game.targets, place)
  @press = Press { pointer: event.id, place, began_on: choice }
  if choice is some(:plant(segment)) { game.choose(:plant(segment)) } else { game.aim(choice) }
}

// The board may fill the window, so a finger on bare sand scrolls a page that's too tall. Any other
// touch is the game's. The browser sends this event just after the one that begins the press.
fn is_scrolling_touch() -> Bool { @press?.began_on is none and stage.is_page_too_tall() }

fn follow(event: PointerEvent) {
  if not is_extra_finger(event) { game.aim(choice_under(event)) }
}

fn end_press(event: PointerEvent) {
  if is_extra_finger(event) { return }
  began_on = (@press else return).began_on
  choice = choice_under(event)
  @press = none
  game.aim(choice)
  match (began_on, choice) {
    (_, some(:make(move))) => game.choose(:make(move))
    (some(:unplant), some(:unplant)) | (none, none) => game.choose(:unplant)
    else => game.aim(none)
  }
}

fn cancel_press(event: PointerEvent) {
  if is_extra_finger(event) { return }
  @press = none
  game.aim(none)
}

fn pick_aimed(event: KeyEvent) {
  if not double_press.is_second_key(event) { game.choose_aimed() }
}

fn scenery() -> Scenery { Scenery { sketch: game.level.sketch, hour: game.level.hour } }

pub view Board() {
  <canvas
    id="board"
    role="application"
    aria-label="The desert. The arrow keys choose, and Enter picks."
    tabindex="0"
    on.keydown.enter.prevent={pick_aimed(event)}
    on.keydown.space.prevent={pick_aimed(event)}
    class.pointing={game.aimed is not none}
    on.mount={
      @press = none
      await stage.animate(
        element,
        () => scenery(),
        (pen, camera, seconds) => scene.paint(pen, camera, seconds),
      )
    }
    on.pointerdown={begin_press(event)}
    on.pointermove={follow(event)}
    on.pointerup={end_press(event)}
    on.touchstart={if not is_scrolling_touch() { event.prevent_default() }}
    // A tap would otherwise end in a click on whatever it has just brought up under the finger.
    on.touchend={event.prevent_default()}
    on.pointercancel={cancel_press(event)}
    on.pointerleave={if not event.touch { game.aim(none) }}
  ></canvas>
}
