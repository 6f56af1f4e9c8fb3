// Paints the game as it stands, from the ground up.
import browser
import ./choices
import ./game
import ./paint/brush { Pen }
import ./paint/figures
import ./paint/light
import ./paint/marks
import ./paint/sidewinder
import ./point { center_of }
import ./pose

pub fn paint(pen: Pen, seconds: F64) {
  sun = light.at(game.level.hour)
  now = pose.at_rest(game.desert)
  figures.paint(pen, now.figures, sun, seconds)
  sidewinder.paint(pen, now.joints, sun, seconds)
  paint_marks(pen)
}

fn paint_marks(pen: Pen) {
  segments = game.desert.snake.segments
  if game.preview is some(shown) {
    marks.paint_ghost(pen, game.desert, shown)
    marks.paint_effects(pen, shown)
    for pin in choices.pins_of(shown.move) { marks.paint_pin(pen, center_of(segments[pin])) }
  } else {
    marks.paint_targets(pen, game.desert, game.targets)
    if game.planted is some(pin) { marks.paint_pin(pen, center_of(segments[pin])) }
    if game.aimed is some(:plant(segment)) { marks.paint_cursor(pen, center_of(segments[segment])) }
  }
}
