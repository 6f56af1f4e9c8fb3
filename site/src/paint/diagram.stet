// A small picture of a move that's about to be made, for the help.
import browser
import ../camera { Camera }
import ../choices
import ../desert { Desert }
import ../forecast
import ../point { center_of }
import ../pose
import ../snake { Move }
import ./brush
import ./figures
import ./ground
import ./light
import ./marks
import ./sidewinder

pub fn paint(canvas: HTMLCanvasElement, desert: Desert, move: Move) {
  camera = Camera.fitting(desert.terrain.value, brush.xy(300.0, 240.0))
  pen = brush.prepare(canvas, camera, 2.0)
  (sun, now, preview) = (light.at(:morning), pose.at_rest(desert), forecast.of(desert, move))
  ground.paint(pen, desert.terrain.value, camera, sun)
  ground.paint_burrows(pen, desert.terrain.value, sun)
  marks.paint_ghost(pen, desert, preview)
  figures.paint(pen, now.figures, sun, 0.0)
  sidewinder.paint(pen, now.joints, sun, 0.0)
  marks.paint_effects(pen, preview)
  for pin in choices.pins_of(move) { marks.paint_pin(pen, center_of(desert.snake.segments[pin])) }
}
