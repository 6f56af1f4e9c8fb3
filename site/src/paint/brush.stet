// The few shapes that everything else is painted with.
import browser
import math { tau }
import ../camera { Camera }
import ../point { Point, polar }

pub type Pen = CanvasRenderingContext2D

// Sizes the canvas for the camera, which wipes it, and returns a pen that works in the picture's
// units.
pub fn prepare(canvas: HTMLCanvasElement, camera: Camera, density: F64) -> Pen {
  canvas.width = (camera.size.x * density).round().to_int_clamped(1, 8192)
  canvas.height = (camera.size.y * density).round().to_int_clamped(1, 8192)
  pen = canvas.get_context("2d") else panic("this browser can't draw on a canvas")
  pen.scale(density, density)
  pen.translate(camera.size.x / 2.0, camera.size.y / 2.0)
  if camera.is_turned { pen.rotate(tau / 4.0) }
  pen.scale(camera.zoom, camera.zoom)
  pen.translate(-camera.middle.x, -camera.middle.y)
  pen.line_cap = :round
  pen.line_join = :round
  pen
}

// Paints with the origin at `at`, and with x pointing along `angle`.
pub fn placed(pen: Pen, at: Point, paint: fn(), angle: F64 = 0.0, size: F64 = 1.0) {
  pen.save()
  pen.translate(at.x, at.y)
  pen.rotate(angle)
  pen.scale(size, size)
  paint()
  pen.restore()
}

pub fn disc(pen: Pen, at: Point, radius: F64, color: Str) { discs(pen, [at], radius, color) }

// Paints the discs as one shape, so that a see-through color is no darker where they overlap.
pub fn discs(pen: Pen, centers: [Point], radius: F64, color: Str) {
  trace_discs(pen, centers, radius)
  fill(pen, color)
}

pub fn trace_discs(pen: Pen, centers: [Point], radius: F64) {
  pen.begin_path()
  for center in centers { add_disc(pen, center, radius) }
}

pub fn add_disc(pen: Pen, center: Point, radius: F64) {
  pen.move_to(center.x + radius, center.y)
  pen.arc(center.x, center.y, radius, 0, tau)
}

pub fn ring(pen: Pen, at: Point, radius: F64, width: F64, color: Str) {
  trace_discs(pen, [at], radius)
  stroke(pen, width, color)
}

pub fn oval(pen: Pen, x: F64, y: F64, length: F64, width: F64, color: Str) {
  pen.begin_path()
  pen.ellipse(x, y, length, width, 0, 0, tau)
  fill(pen, color)
}

pub fn line(pen: Pen, points: [Point], width: F64, color: Str) {
  trace(pen, points)
  stroke(pen, width, color)
}

pub fn polygon(pen: Pen, corners: [Point], color: Str) {
  trace(pen, corners)
  pen.close_path()
  fill(pen, color)
}

// A disc that fades to nothing at its rim. `rgb` is three numbers, such as "255 120 0".
pub fn glow(pen: Pen, at: Point, radius: F64, rgb: Str, strength: F64) {
  fade = pen.create_radial_gradient(at.x, at.y, 0, at.x, at.y, radius)
  fade.add_color_stop(0, "rgb({rgb} / {strength})")
  fade.add_color_stop(1, "rgb({rgb} / 0)")
  trace_discs(pen, [at], radius)
  pen.fill_style = fade
  pen.fill()
}

pub fn hexagon(at: Point, radius: F64) -> List<Point> {
  List.filled_by(6, corner => at + polar(radius, (F64(corner) + 0.5) * tau / 6.0))
}

pub fn trace(pen: Pen, points: [Point]) {
  pen.begin_path()
  for point in points { pen.line_to(point.x, point.y) }
}

pub fn fill(pen: Pen, color: Str) {
  pen.fill_style = color
  pen.fill()
}

pub fn stroke(pen: Pen, width: F64, color: Str) {
  pen.line_width = width
  pen.stroke_style = color
  pen.stroke()
}

pub fn xy(x: F64, y: F64) -> Point { Point { x, y } }

// A number from 0 to 1 that looks random, but is always the same for the same place and `index`.
pub fn noise(at: Point, index: Int) -> F64 {
  ((at.x * 12.9898 + at.y * 78.233 + F64(index) * 37.719 + 1.0).sin() * 43758.5453).floor_mod(1.0)
}
