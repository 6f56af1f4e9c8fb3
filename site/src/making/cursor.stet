// Which spot the pointer or the keyboard is on in the editor, and what it's called.
import ../hex { Hex }
import ../point { Point, center_of }
import ./layout { Layout }

// The distance from a spot's middle to its corners.
const reach = 0.58

pub fn spot_at(layout: Layout, place: Point) -> Hex? {
  nearest =
    try layout.pieces.keys().min_by(spot => center_of(spot).distance_to(place).ordered_bits())
  if center_of(nearest).distance_to(place) <= reach { nearest } else { none }
}

pub fn describe(layout: Layout, spot: Hex) -> Text {
  place = layout.pieces.count((other, _) => other.r == spot.r and other.q <= spot.q)
  content = match layout.snake.segments.find(spot) {
    some(0) => "the snake's head"
    some(_) => "the snake"
    none => layout.pieces[spot].label
  }

  "Spot {place} of row {spot.r + 1}: {content}."
}
