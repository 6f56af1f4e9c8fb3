// The marks that show what's planted, what can be picked, and what the aimed move would do.
import browser
import math { tau }
import ../camera { Camera }
import ../choices { Target }
import ../desert { Desert }
import ../forecast { Forecast, Roll }
import ../point { Point, center_of, polar }
import ../pose
import ./brush { Pen, xy }

const allowed = "#1456b8"
const refused = "#c8102e"
const homeward = "#0b8043"
const plain = "#4a2a1c"
const plate = "#2b1a20"
const halo = "rgb(255 255 255 / 0.9)"

// A stake through a planted segment.
pub fn paint_pin(pen: Pen, at: Point) {
  brush.ring(pen, at, 0.45, 0.12, halo)
  brush.ring(pen, at, 0.45, 0.07, allowed)
  brush.disc(pen, at, 0.125, halo)
  brush.disc(pen, at, 0.095, allowed)
}

pub fn paint_cursor(pen: Pen, at: Point) {
  brush.ring(pen, at, 0.44, 0.1, halo)
  brush.ring(pen, at, 0.44, 0.04, allowed)
}

// A segment's number on a plate, which stays upright and large enough to read on any board.
pub fn paint_number(pen: Pen, camera: Camera, at: Point, number: Int) {
  brush.placed(
    pen,
    at,
    () => paint_plate(pen, "{number}"),
    angle: if camera.is_turned { -tau / 4.0 } else { 0.0 },
    size: max(1.0 / camera.zoom, 0.025),
  )
}

// Its units are pixels, where it's at its smallest.
fn paint_plate(pen: Pen, text: Str) {
  brush.disc(pen, Point {}, 11.5, halo)
  brush.disc(pen, Point {}, 10.5, plate)
  pen.font = "bold 15px sans-serif"
  pen.text_align = :center
  pen.fill_style = "#fff"
  pen.fill_text(text, 0, pen.measure_text(text).actual_bounding_box_ascent / 2.0)
}

// Each move that can be made gets a ring. One that's refused gets a faint cross, if it's a swing.
pub fn paint_targets(pen: Pen, desert: Desert, targets: [Target]) {
  for target in targets {
    :make(move) = target.choice else continue
    if desert.refusal_of(move) is none {
      radius = if move is :flip(_, _) { 0.34 } else { 0.2 }
      brush.ring(pen, target.at, radius, 0.11, halo)
      brush.ring(pen, target.at, radius, 0.055, allowed)
    } else if move is :swing(_, _) {
      paint_cross(pen, target.at, 0.08, 0.035, "rgb(110 50 30 / 0.5)")
    }
  }
}

// The lifted stretch, as it would lie once it had landed.
pub fn paint_ghost(pen: Pen, desert: Desert, forecast: Forecast) {
  (first, last) = desert.snake.stretch_of(forecast.move)
  color = if forecast.refusal is none { allowed } else { refused }
  pen.global_alpha = 0.45
  brush.line(pen, pose.curve_through(forecast.shape, first, last), 0.56, color)
  brush.stroke(pen, 0.46, "#fff")
  pen.global_alpha = 1
  for i, spot in forecast.shape {
    radius = if i == 0 { 0.17 } else { 0.07 }
    if desert.snake.lifts(forecast.move, i) { brush.disc(pen, center_of(spot), radius, color) }
  }
}

// The spots that have been picked for a snake in the editor.
pub fn paint_new_snake(pen: Pen, camera: Camera, spots: [Point]) {
  brush.line(pen, spots, 0.3, halo)
  brush.line(pen, spots, 0.2, allowed)
  for i, at in spots { paint_number(pen, camera, at, i + 1) }
}

pub fn paint_effects(pen: Pen, forecast: Forecast) {
  for spot in forecast.clashes {
    paint_cross(pen, center_of(spot), 0.18, 0.15, halo)
    paint_cross(pen, center_of(spot), 0.18, 0.08, refused)
  }

  for roll in forecast.rolls { paint_roll(pen, roll) }
  for thing in forecast.held { paint_pause(pen, center_of(thing.spot) + xy(0.26, -0.26)) }
}

fn paint_roll(pen: Pen, roll: Roll) {
  (from, tip) = (center_of(roll.from), center_of(roll.to.spot))
  angle = (tip - from).angle()
  barbs = [tip + polar(0.2, angle + tau * 0.4), tip, tip + polar(0.2, angle - tau * 0.4)]
  for (width, color) in [(0.14, halo), (0.07, if roll.to.is_home { homeward } else { plain })] {
    brush.line(pen, [from + polar(0.34, angle), tip], width, color)
    brush.line(pen, barbs, width, color)
  }
}

fn paint_pause(pen: Pen, at: Point) {
  brush.disc(pen, at, 0.16, halo)
  for x in [-0.05, 0.05] {
    brush.line(pen, [at + xy(x, -0.06), at + xy(x, 0.06)], 0.05, plain)
  }
}

fn paint_cross(pen: Pen, at: Point, size: F64, width: F64, color: Str) {
  brush.line(pen, [at + xy(-size, -size), at + xy(size, size)], width, color)
  brush.line(pen, [at + xy(size, -size), at + xy(-size, size)], width, color)
}

// Rings that close in on the place to pick next.
pub fn paint_beacon(pen: Pen, at: Point, seconds: F64) {
  brush.ring(pen, at, 0.5, 0.26, "rgb(255 240 150 / 0.45)")
  part = (seconds * 0.8).floor_mod(1.0)
  pen.global_alpha = part
  brush.ring(pen, at, 0.85 - part * 0.4, 0.06, "#fff")
  pen.global_alpha = 1
  brush.ring(pen, at, 0.45, 0.12, "#7a4400")
  brush.ring(pen, at, 0.45, 0.07, "#ffd83d")
}
