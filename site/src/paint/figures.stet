// The beetles and pebbles.
import browser
import math { tau }
import ../point { Point, polar }
import ../pose { Figure }
import ./brush { Pen, noise, xy }
import ./light { Light }

const leg = "#16222e"

pub fn paint(pen: Pen, figures: [Figure], light: Light, seconds: F64) {
  for i, figure in figures {
    if figure.sunk == 1.0 { paint_eyes(pen, figure.at, seconds + F64(i)) }
  }

  for i, figure in figures {
    size = 1.0 - figure.sunk
    if size == 0.0 { continue }
    brush.disc(pen, figure.at + light.slant * 0.1, 0.25 * size, light.shadow)
    angle = F64(i) * 2.4 + 4.0 + figure.tumble
    match figure.kind {
      :pebble => paint_pebble(pen, figure.at, angle, light)
      :beetle => {
        time = seconds + F64(i) * 1.7
        fidget = (time * 0.7).sin() * 0.25
        brush.placed(
          pen,
          figure.at,
          () => paint_beetle(pen, time),
          angle: angle + fidget,
          size: size,
        )
      }
    }
  }
}

fn paint_pebble(pen: Pen, at: Point, angle: F64, light: Light) {
  corners = List.filled_by(8, i => {
    at + polar(0.17 + noise(Point {}, i) * 0.06, angle + F64(i) * tau / 8.0)
  })

  brush.polygon(pen, corners, "#9aa0ab")
  brush.stroke(pen, 0.17, "#565a68")
  brush.stroke(pen, 0.12, "#9aa0ab")
  brush.disc(pen, at - light.slant * 0.06, 0.185, "#c3c8cf")
  brush.disc(pen, at - light.slant * 0.15, 0.06, "#e9ecee")
  brush.discs(
    pen,
    [corners[1], corners[2], corners[5]].map(c => at.toward(c, 0.6)),
    0.018,
    "#838896",
  )
}

fn paint_beetle(pen: Pen, seconds: F64) {
  for side in [-1.0, 1.0] {
    for pair in [-1.0, 0.0, 1.0] {
      step = (seconds * 5.0 + pair * 2.1 + side * 1.6).sin() * 0.025
      knee = xy(pair * 0.13 + step, side * 0.26)
      brush.line(
        pen,
        [xy(pair * 0.07, 0.0), knee, knee + xy(pair * 0.1 - 0.03, side * 0.06)],
        0.032,
        leg,
      )
    }

    feeler = xy(0.4, side * (0.11 + (seconds * 3.0 + side).sin() * 0.03))
    brush.line(pen, [xy(0.24, side * 0.03), feeler], 0.02, leg)
    brush.disc(pen, feeler, 0.024, leg)
  }

  brush.oval(pen, 0.2, 0.0, 0.11, 0.115, "#173c4d")
  brush.oval(pen, -0.04, 0.0, 0.24, 0.2, "#0f9c9c")
  brush.stroke(pen, 0.028, leg)
  brush.oval(pen, -0.03, -0.09, 0.15, 0.05, "#62e3c3")
  brush.oval(pen, -0.05, 0.1, 0.14, 0.05, "#1a6fb0")
  brush.line(pen, [xy(-0.27, 0.0), xy(0.19, 0.0)], 0.02, leg)
  brush.discs(pen, [xy(0.25, 0.06), xy(0.25, -0.06)], 0.024, "#fff")
}

// A beetle that's home peers out of its burrow.
fn paint_eyes(pen: Pen, at: Point, seconds: F64) {
  height = if seconds.floor_mod(3.7) > 3.55 { 0.008 } else { 0.045 }
  for side in [-1.0, 1.0] {
    brush.oval(pen, at.x + side * 0.07, at.y - 0.02, 0.038, height, "#8ff5d8")
  }
}
