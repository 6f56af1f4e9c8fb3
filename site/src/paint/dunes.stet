// The dunes around the clearing. They're only scenery.
import browser
import math { tau }
import ../camera { Camera }
import ../point { Point, polar }
import ./brush { Pen, noise, xy }
import ./light { Light }

pub fn paint(pen: Pen, camera: Camera, light: Light, clearing: [Point]) {
  (middle, reach) = (camera.middle, camera.reach())
  slope =
    pen.create_radial_gradient(middle.x, middle.y, 2.5, middle.x, middle.y, reach.length() + 1.0)
  slope.add_color_stop(0, light.near_dune)
  slope.add_color_stop(1, light.far_dune)
  pen.fill_style = slope
  pen.fill_rect(middle.x - reach.x, middle.y - reach.y, reach.x * 2.0, reach.y * 2.0)
  paint_ripples(pen, middle - reach, middle + reach)

  for place in scattered(middle - reach, middle + reach, 1.5) {
    if clearing.any(center => center.distance_to(place) < 1.35) { continue }
    pick = noise(place, 0)
    if pick < 0.16 {
      paint_agave(pen, place, light)
    } else if pick < 0.3 {
      paint_barrel_cactus(pen, place, light)
    } else if pick < 0.5 {
      paint_grass(pen, place)
    }
  }
}

// One place somewhere in each square of a grid that covers the area.
pub fn scattered(from: Point, to: Point, spacing: F64) -> List<Point> {
  var places = List<Point>()
  for column in steps(from.x, spacing)..=steps(to.x, spacing) {
    for row in steps(from.y, spacing)..=steps(to.y, spacing) {
      corner = xy(F64(column), F64(row))
      places.push((corner + xy(noise(corner, 1), noise(corner, 2)) * 0.7) * spacing)
    }
  }

  places
}

fn steps(length: F64, spacing: F64) -> Int { (length / spacing).floor().to_int_clamped(-200, 200) }

fn paint_ripples(pen: Pen, from: Point, to: Point) {
  for row in steps(from.y - to.x * 0.3 - 1.0, 0.3)..steps(to.y - from.x * 0.3 + 1.0, 0.3) {
    var crest = List<Point>()
    for column in steps(from.x, 0.15)..=steps(to.x, 0.15) + 1 {
      (x, y) = (F64(column) * 0.15, F64(row) * 0.3)
      wobble = (x * 0.8 + y * 0.9).sin() * 0.22 + (x * 2.3 - y * 2.9).sin() * 0.05
      crest.push(xy(x, y + x * 0.3 + wobble))
    }

    brush.line(pen, crest.map(point => point + xy(0.0, 0.05)), 0.08, "rgb(110 50 30 / 0.07)")
    brush.line(pen, crest, 0.035, "rgb(255 240 210 / 0.17)")
  }
}

fn paint_agave(pen: Pen, at: Point, light: Light) {
  size = 0.42 + noise(at, 3) * 0.22
  paint_rosette(pen, at + light.slant * 0.16, size, 0.0, light.shadow)
  paint_rosette(pen, at, size, 0.0, "#56755a")
  paint_rosette(pen, at, size * 0.75, 0.35, "#74966f")
  paint_rosette(pen, at, size * 0.42, 0.0, "#a1bb8b")
}

fn paint_rosette(pen: Pen, at: Point, size: F64, twist: F64, color: Str) {
  outline = List.filled_by(18, corner => {
    at + polar(if corner % 2 == 0 { size } else { size * 0.38 }, twist + F64(corner) * tau / 18.0)
  })

  brush.polygon(pen, outline, color)
}

fn paint_barrel_cactus(pen: Pen, at: Point, light: Light) {
  radius = 0.17 + noise(at, 3) * 0.1
  brush.line(pen, [at, at + light.slant * 0.3], radius * 2.0, light.shadow)
  brush.disc(pen, at, radius, "#6b8f58")
  for rib in 0..10 {
    brush.line(pen, [at, at + polar(radius * 0.95, F64(rib) * tau / 10.0)], 0.025, "#a9c281")
  }

  paint_rosette(pen, at, 0.1, 0.0, "#ee6f8e")
  brush.disc(pen, at, 0.025, "#ffe08a")
}

// A tuft, bent by the wind.
fn paint_grass(pen: Pen, at: Point) {
  for blade in 0..13 {
    angle = -2.3 + F64(blade) * 0.15
    bend = at + polar(0.1 + noise(at, blade) * 0.12, angle)
    color = if blade % 2 == 0 { "rgb(130 105 55 / 0.8)" } else { "rgb(240 220 150 / 0.8)" }
    brush.line(pen, [at, bend, bend + polar(0.12, angle + 0.35)], 0.022, color)
  }
}
