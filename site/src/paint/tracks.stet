// The grooves that landings leave, and the sand that a landing throws up.
import browser
import math { pi }
import ../attempt { Track }
import ../point { Point, polar }
import ../pose
import ./brush { Pen, noise }
import ./light { Light }

// The wind fills in older tracks than these.
const tracks_shown = 10

// A planted segment presses nothing, so the curve stops halfway to each one.
fn curve_of(track: Track) -> List<Point> {
  (first, last) = track.snake.stretch_of(track.move)
  curve = pose.curve_through(track.snake.segments, first, last)
  start = if track.snake.lifts(track.move, first) { 0 } else { pose.points_per_segment / 2 }
  spare = if track.snake.lifts(track.move, last) { 0 } else { pose.points_per_segment / 2 }
  curve[start..curve.size - spare]
}

pub fn paint(pen: Pen, tracks: [Track], light: Light) {
  recent = tracks.last_items(tracks_shown)
  for i, track in recent {
    pen.global_alpha = 1.0 - F64(recent.size - 1 - i) / F64(tracks_shown)
    paint_groove(pen, curve_of(track), light)
  }

  pen.global_alpha = 1
}

fn paint_groove(pen: Pen, curve: [Point], light: Light) {
  brush.line(pen, curve.map(point => point + light.slant * 0.06), 0.76, "rgb(130 70 35 / 0.13)")
  brush.line(pen, curve, 0.74, "rgb(255 242 215 / 0.5)")
  brush.line(pen, curve, 0.46, "rgb(140 70 35 / 0.42)")
  brush.line(pen, curve.map(point => point + light.slant * 0.07), 0.32, "rgb(255 225 170 / 0.25)")

  // The belly's scales leave bars across the groove.
  for i in 1..curve.size by 2 {
    across = polar(0.15, (curve[i] - curve[i - 1]).angle() + pi / 2.0)
    brush.line(pen, [curve[i] - across, curve[i] + across], 0.025, "rgb(120 65 30 / 0.2)")
  }
}

// The ridge spreads out from the landing as `part` goes from 0 to 1, with a spray of sand on it.
pub fn paint_splash(pen: Pen, track: Track, part: F64) {
  curve = curve_of(track)
  spread = 1.0 - (1.0 - part).powi(3)
  brush.line(pen, curve, 0.6 + spread * 1.1, "rgb(255 246 220 / {0.65 * (1.0 - part)})")

  var spray = List<Point>()
  for i in 1..curve.size {
    along = (curve[i] - curve[i - 1]).angle()
    for side in [-1, 1] {
      angle = along + F64(side) * pi / 2.0 + noise(curve[i], side) - 0.5
      spray.push(curve[i] + polar(0.3 + spread * (0.3 + noise(curve[i], side + 5) * 0.6), angle))
    }
  }

  brush.discs(pen, spray, 0.045 * (1.0 - part), "#a9683c")
}
