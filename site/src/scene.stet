// Paints the game as it stands, from the ground up.
import browser
import ./advice
import ./camera { Camera }
import ./choices
import ./flight
import ./game
import ./hints
import ./paint/brush { Pen }
import ./paint/figures
import ./paint/ground
import ./paint/light { Light }
import ./paint/marks
import ./paint/sidewinder
import ./paint/tracks
import ./point { center_of }
import ./pose

pub fn paint(pen: Pen, camera: Camera, seconds: F64) {
  sun = light.at(game.level.hour)
  now = game.flight?.pose() else pose.at_rest(game.desert)
  paint_tracks(pen, sun)
  ground.paint_burrows(pen, game.desert.terrain.value, sun)
  if game.preview is some(shown) { marks.paint_ghost(pen, game.desert, shown) }
  figures.paint(pen, now.figures, sun, seconds)
  sidewinder.paint(pen, now.joints, sun, seconds)
  if game.flight is some(flying) and not flying.has_landed() {
    paint_pins(pen, choices.pins_of(flying.move))
  } else {
    if hints.beacon is some(place) { marks.paint_beacon(pen, place, seconds) }
    paint_marks(pen)
  }

  for segment in advice.named_segments {
    marks.paint_number(pen, camera, now.joints[segment].at, segment + 1)
  }
}

// The newest track appears when the snake lands.
fn paint_tracks(pen: Pen, sun: Light) {
  all = game.attempt.tracks
  flying = game.flight else return tracks.paint(pen, all, sun)
  if not flying.has_landed() { return tracks.paint(pen, all[..all.size - 1], sun) }
  tracks.paint(pen, all, sun)
  tracks.paint_splash(pen, all[all.size - 1], flying.progress(flight.lands_at, flight.ends_at))
}

fn paint_pins(pen: Pen, segments: [Int]) {
  for segment in segments {
    marks.paint_pin(pen, center_of(game.desert.snake.segments[segment]))
  }
}

fn paint_marks(pen: Pen) {
  segments = game.desert.snake.segments
  if game.preview is some(shown) {
    marks.paint_effects(pen, shown)
    paint_pins(pen, choices.pins_of(shown.move))
  } else {
    marks.paint_targets(pen, game.desert, game.targets)
    if game.planted is some(pin) { paint_pins(pen, [pin]) }
    if game.aimed is some(:plant(segment)) { marks.paint_cursor(pen, center_of(segments[segment])) }
  }
}
