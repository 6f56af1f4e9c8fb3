// The clearing, with its shade, burrows and stones. It's painted once for each level.
import browser
import math { tau }
import ../camera { Camera }
import ../point { Point, center_of, polar }
import ../terrain { Terrain }
import ./brush { Pen, noise, xy }
import ./dunes
import ./light { Light }

pub fn paint(pen: Pen, terrain: Terrain, camera: Camera, light: Light) {
  clearing = terrain.spots.keys().map(center_of)
  dunes.paint(pen, camera, light, clearing)
  paint_sand(pen, clearing, light)
  paint_grains(pen, camera)
  shade = terrain.all(:shade).map(center_of)
  paint_shade(pen, shade)
  for center in shade { paint_sprigs(pen, center, shade) }
  for spot in terrain.all(:stone) { brush.glow(pen, center_of(spot), 0.8, "240 70 10", 0.75) }
  for spot in terrain.all(:stone) { paint_stone(pen, center_of(spot), light) }
}

fn paint_sand(pen: Pen, clearing: [Point], light: Light) {
  trace_links(pen, clearing)
  for layer in 0..8 {
    brush.stroke(pen, 1.9 - F64(layer) * 0.07, "rgb(255 226 180 / 0.06)")
  }

  brush.stroke(pen, 1.36, "rgb(255 244 215 / 0.6)")
  brush.stroke(pen, 1.31, light.sand)
  for center in clearing {
    brush.polygon(
      pen,
      brush.hexagon(center, 0.53),
      "rgb(255 250 230 / {0.1 + noise(center, 0) * 0.12})",
    )
    brush.stroke(pen, 0.014, "rgb(150 90 50 / 0.16)")
  }
}

// A line between each pair of neighbors, which a wide pen turns into one shape with a smooth edge.
fn trace_links(pen: Pen, centers: [Point]) {
  pen.begin_path()
  for i, from in centers {
    for to in centers[..i] {
      if from.distance_to(to) > 1.1 { continue }
      pen.move_to(from.x, from.y)
      pen.line_to(to.x, to.y)
    }
  }
}

fn paint_grains(pen: Pen, camera: Camera) {
  grains = dunes.scattered(camera.middle - camera.reach(), camera.middle + camera.reach(), 0.23)
  brush.discs(pen, grains.filter(grain => noise(grain, 0) < 0.5), 0.009, "rgb(120 65 30 / 0.25)")
  brush.discs(pen, grains.filter(grain => noise(grain, 0) > 0.7), 0.011, "rgb(255 250 235 / 0.4)")
}

// The shadow of a bush: solid over each spot, ragged with leaves at its rim, and dappled with sun.
fn paint_shade(pen: Pen, centers: [Point]) {
  brush.trace_discs(pen, centers, 0.58)
  for center in centers {
    for leaf in 0..34 {
      angle = (F64(leaf) + noise(center, leaf)) * tau / 34.0
      at = center + polar(0.5 + noise(center, leaf + 40) * 0.08, angle)
      pen.move_to(at.x, at.y)
      pen.ellipse(at.x, at.y, 0.12, 0.045, angle + noise(center, leaf + 80) - 0.5, 0, tau)
    }
  }

  brush.fill(pen, "rgb(24 62 112 / 0.66)")
  for center in centers {
    brush.polygon(pen, brush.hexagon(center, 0.5), "rgb(120 190 220 / 0.13)")
    dapples = List.filled_by(
      9,
      i => center + polar(noise(center, i).sqrt() * 0.5, noise(center, i + 9) * tau),
    )
    brush.discs(pen, dapples[..3], 0.045, "rgb(255 235 180 / 0.22)")
    brush.discs(pen, dapples[3..], 0.022, "rgb(255 235 180 / 0.3)")
  }
}

// Green sprigs grow around the edge of the shade, and leave each spot's middle clear.
fn paint_sprigs(pen: Pen, center: Point, shade: [Point]) {
  for i, corner in brush.hexagon(center, 0.5) {
    is_on_edge = shade.count(other => other.distance_to(corner) < 0.7) == 1
    if not is_on_edge or noise(corner, i) < 0.25 { continue }
    for leaf in 0..7 {
      color = if leaf % 2 == 0 { "#4f8a5b" } else { "#7db46c" }
      angle = F64(leaf) * tau / 7.0 + noise(corner, leaf) * 0.6
      brush.placed(pen, corner, () => brush.oval(pen, 0.09, 0.0, 0.09, 0.036, color), angle: angle)
    }

    brush.disc(pen, corner, 0.035, "#ffe27a")
  }
}

// Burrows are painted in every frame, since they have to show through the tracks.
pub fn paint_burrows(pen: Pen, terrain: Terrain, light: Light) {
  for spot in terrain.all(:burrow) { paint_burrow(pen, center_of(spot), light) }
}

fn paint_burrow(pen: Pen, at: Point, light: Light) {
  brush.glow(pen, at, 0.66, "125 70 35", 0.9)
  mound = rough_circle(at, 0.36, 0.1)
  brush.polygon(pen, mound.map(corner => corner + light.slant * 0.06), "#9a6440")
  brush.stroke(pen, 0.08, "#9a6440")
  brush.polygon(pen, mound, "#c99563")
  brush.stroke(pen, 0.08, "#c99563")
  brush.polygon(pen, rough_circle(at, 0.28, 0.06), "#7a482c")
  brush.polygon(pen, rough_circle(at - light.slant * 0.04, 0.22, 0.04), "#22110e")
  crumbs = List.filled_by(9, i => at + polar(0.44 + noise(at, i) * 0.1, noise(at, i + 9) * tau))
  brush.discs(pen, crumbs, 0.02, "#a56c3e")
}

fn rough_circle(at: Point, radius: F64, roughness: F64) -> List<Point> {
  List.filled_by(14, i => at + polar(radius + noise(at, i) * roughness, F64(i) * tau / 14.0))
}

fn paint_stone(pen: Pen, at: Point, light: Light) {
  twist = noise(at, 0) * tau
  corners = List.filled_by(7, i => {
    at + polar(0.36 + noise(at, i) * 0.1, twist + (F64(i) + noise(at, i + 7) * 0.4) * tau / 7.0)
  })

  brush.polygon(pen, corners.map(corner => corner + light.slant * 0.14), "rgb(90 20 10 / 0.4)")
  brush.polygon(pen, corners, "#3c2224")
  brush.stroke(pen, 0.06, "#3c2224")
  top = at - light.slant * 0.07
  brush.polygon(pen, corners.map(corner => top.toward(corner, 0.72)), "#5d3632")

  heart = at + xy(noise(at, 20) - 0.5, noise(at, 21) - 0.5) * 0.2
  for i in [0, 2, 5] {
    bend = heart.toward(corners[i], 0.5) + polar(0.07, noise(at, i + 30) * tau)
    crack = [heart, bend, heart.toward(corners[i], 0.92)]
    brush.line(pen, crack, 0.07, "#d8431a")
    brush.line(pen, crack, 0.025, "#ffc14d")
  }
}
