// The game's board, and what each gesture on it means.
import ./choices { Choice }
import ./game
import ./point { Point }
import ./scene
import ./stage { Scenery }
import ./surface { Pointer, Surface }

fn scenery() -> Scenery { Scenery { sketch: game.level.sketch, hour: game.level.hour } }

pub view Board() {
  // The choice that a button or a finger came down on, for as long as it's down.
  var began_on: Choice? = none

  fn choice_under(pointer: Pointer) -> Choice? {
    // Planting puts new targets around the pointer, and the same click mustn't pick one of those.
    if pointer.is_steady and @began_on is some(:plant(_)) { return none }
    choices.choice_at(game.targets, pointer.place)
  }

  // A segment is planted as soon as it's pressed, so that one drag can make a whole move.
  fn press(place: Point) {
    choice = choices.choice_at(game.targets, place)
    @began_on = choice
    if choice is some(:plant(segment)) { game.choose(:plant(segment)) } else { game.aim(choice) }
  }

  fn release(pointer: Pointer) {
    choice = choice_under(pointer)
    game.aim(choice)
    match (@began_on.take(), choice) {
      (_, some(:make(move))) => game.choose(:make(move))
      (some(:unplant), some(:unplant)) | (none, none) => game.choose(:unplant)
      else => game.aim(none)
    }
  }

  fn drop_press() {
    @began_on = none
    game.aim(none)
  }

  <Surface
    aria-label="The desert. The arrow keys choose, and Enter picks."
    class.pointing={game.aimed is not none}
    terrain={game.desert.terrain}
    scenery={scenery}
    paint={scene.paint}
    on.press={press(value)}
    on.point={game.aim(choice_under(value))}
    on.release={release(value)}
    on.interrupt={drop_press()}
    on.mouse_leave={game.aim(none)}
    on.pick_key={game.choose_aimed()}
    // Only a finger on bare sand may scroll. The browser sends this just after the press begins.
    on.touchstart={if @began_on is not none { event.prevent_default() }}
    // A tap would otherwise end in a click on whatever it has just brought up under the finger.
    on.touchend={event.prevent_default()}
  />
}
