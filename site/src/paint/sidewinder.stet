// The snake.
import browser
import ../point { Point }
import ../pose { Joint, on_curve }
import ./brush { Pen, xy }
import ./light { Light }

const outline = "#47261b"
const flank = "#e3bf8c"
const back = "#fff3d6"
const saddle = "#c4532b"

const beads_per_segment = 12

// The body is painted as a string of overlapping beads. `size` grows as a bead nears the viewer.
data Bead { at: Point, shadow: Point, angle: F64, size: F64, radius: F64 }

fn bead_at(joints: [Joint], along: F64, light: Light) -> Bead {
  joint = on_curve(joints, along)
  heading = on_curve(joints, along - 0.05).at - on_curve(joints, along + 0.05).at
  size = 1.0 + joint.height * 0.16
  Bead {
    at: joint.at - xy(0.0, joint.height * 0.3),
    shadow: joint.at + light.slant * (0.12 + joint.height * 0.4),
    angle: heading.angle(),
    size,
    radius: girth(along, F64(joints.size - 1)) * size,
  }
}

// A thin neck, a stout middle, and a tail that tapers to the rattle.
fn girth(along: F64, last: F64) -> F64 {
  neck = 0.17 + 0.11 * (min(along, 1.5) * 1.047).sin()
  tail = 0.1 + 0.18 * (min(last - along, 2.2) * 0.714).sin()
  min(neck, tail)
}

fn beads_between(joints: [Joint], first: Int, last: Int, light: Light) -> List<Bead> {
  List.filled_by((last - first) * beads_per_segment + 1, i => {
    bead_at(joints, F64(first) + F64(i) / F64(beads_per_segment), light)
  })
}

pub fn paint(pen: Pen, joints: [Joint], light: Light, seconds: F64) {
  last = joints.size - 1
  beads = beads_between(joints, 0, last, light)
  paint_shadow(pen, beads, light)
  paint_rattle(pen, beads[beads.size - 1], seconds)
  paint_body(pen, joints, 0, last, light)

  // Whatever is in the air is painted again, so that it passes over the rest.
  if joints.find_where(joint => joint.height > 0.0) is some(first_lifted) {
    last_lifted = joints.find_last_where(joint => joint.height > 0.0) else first_lifted
    paint_body(pen, joints, max(first_lifted - 1, 0), min(last_lifted + 1, last), light)
  }

  head = beads[0]
  sway = (seconds * 1.1).sin() * 0.07
  brush.placed(
    pen,
    head.at,
    () => paint_head(pen, seconds),
    angle: head.angle + sway,
    size: head.size * 1.12,
  )
}

fn paint_shadow(pen: Pen, beads: [Bead], light: Light) {
  pen.begin_path()
  for bead in beads {
    brush.add_disc(pen, bead.shadow, bead.radius / bead.size + 0.03)
  }

  brush.add_disc(pen, beads[0].shadow, 0.36)
  brush.fill(pen, light.shadow)
}

fn paint_body(pen: Pen, joints: [Joint], first: Int, last: Int, light: Light) {
  beads = beads_between(joints, first, last, light)

  // Where this stretch joins the rest of the body, its outline stops short so as to leave no seam.
  outlined = if last == joints.size - 1 { beads.size } else { beads.size - 2 }
  paint_layer(pen, beads[2..outlined], 1.0, 0.035, outline)
  paint_layer(pen, beads, 1.0, 0.0, flank)
  paint_layer(pen, beads, 0.72, 0.0, back)
  for i, bead in beads {
    // A saddle marks the middle of each segment, since those are what the player picks.
    if i % beads_per_segment == 0 {
      brush.placed(pen, bead.at, () => paint_saddle(pen), angle: bead.angle, size: bead.radius)
    } else if i % beads_per_segment == beads_per_segment / 2 {
      brush.placed(pen, bead.at, () => paint_freckles(pen), angle: bead.angle, size: bead.radius)
    }
  }
}

fn paint_layer(pen: Pen, beads: [Bead], part: F64, extra: F64, color: Str) {
  for i in 1..beads.size {
    brush.line(pen, [beads[i - 1].at, beads[i].at], (beads[i].radius * part + extra) * 2.0, color)
  }
}

fn paint_saddle(pen: Pen) {
  diamond = [xy(0.95, 0.0), xy(0.0, 0.72), xy(-0.95, 0.0), xy(0.0, -0.72)]
  brush.polygon(pen, diamond, saddle)
  brush.stroke(pen, 0.14, "#7d3220")
  brush.polygon(pen, diamond.map(corner => corner * 0.36), "#f6b978")
}

fn paint_freckles(pen: Pen) {
  brush.discs(pen, [xy(0.0, 0.62), xy(0.0, -0.62)], 0.15, "#9a5a38")
}

fn paint_rattle(pen: Pen, tail: Bead, seconds: F64) {
  shake = if seconds.floor_mod(7.0) > 6.4 { (seconds * 60.0).sin() * 0.2 } else { 0.0 }
  brush.placed(pen, tail.at, () => paint_buttons(pen), angle: tail.angle + shake, size: tail.size)
}

fn paint_buttons(pen: Pen) {
  for button in reverse 0..4 {
    (x, width) = (-0.1 - F64(button) * 0.085, 0.125 - F64(button) * 0.017)
    brush.oval(pen, x, 0.0, 0.06, width, "#d9a559")
    brush.stroke(pen, 0.03, outline)
  }
}

fn paint_head(pen: Pen, seconds: F64) {
  paint_tongue(pen, seconds)
  pen.begin_path()
  pen.move_to(-0.27, -0.16)
  pen.bezier_curve_to(-0.22, -0.44, 0.2, -0.3, 0.36, -0.11)
  pen.quadratic_curve_to(0.43, 0.0, 0.36, 0.11)
  pen.bezier_curve_to(0.2, 0.3, -0.22, 0.44, -0.27, 0.16)
  brush.stroke(pen, 0.07, outline)
  brush.fill(pen, flank)
  brush.oval(pen, 0.02, 0.0, 0.33, 0.2, back)
  brush.polygon(pen, [xy(0.05, 0.0), xy(-0.2, 0.11), xy(-0.14, 0.0), xy(-0.2, -0.11)], saddle)

  is_blinking = seconds.floor_mod(4.3) > 4.17
  for side in [-1.0, 1.0] {
    brush.oval(pen, 0.12, side * 0.18, 0.085, 0.075, if is_blinking { flank } else { "#ffc93c" })
    brush.stroke(pen, 0.022, outline)
    if not is_blinking { brush.oval(pen, 0.13, side * 0.18, 0.055, 0.026, "#1d0f0b") }

    // A sidewinder has a little horn over each eye.
    brush.polygon(
      pen,
      [xy(0.05, side * 0.13), xy(-0.07, side * 0.39), xy(-0.05, side * 0.15)],
      back,
    )
    brush.stroke(pen, 0.022, outline)
    brush.disc(pen, xy(0.32, side * 0.05), 0.013, outline)
  }
}

fn paint_tongue(pen: Pen, seconds: F64) {
  phase = (seconds + 1.0).floor_mod(3.1)
  if phase > 0.5 { return }
  fork = xy(0.38 + (phase * 6.28).sin() * 0.17, (phase * 45.0).sin() * 0.02)
  for side in [-1.0, 1.0] {
    brush.line(pen, [xy(0.3, 0.0), fork, fork + xy(0.09, side * 0.05)], 0.03, "#c22846")
  }
}
