// Which spot the pointer or the keyboard is on in the editor, and what it's called.
import ../hex { Hex }
import ../point { Point, center_of, pointer_reach }
import ./layout { Layout }

pub fn spot_at(layout: Layout, place: Point) -> Hex? {
  nearest =
    try layout.pieces.keys().min_by(spot => center_of(spot).distance_to(place).ordered_bits())
  if center_of(nearest).distance_to(place) <= pointer_reach { nearest } else { none }
}

pub type Way = left | right | up | down

// Where each arrow key leads among the rows, if the board has been given a quarter turn.
pub table on_turned_board(way: Way) -> Way {
  :left  => :down
  :right => :up
  :up    => :left
  :down  => :right
}

// At the clearing's edge, this stays where it is.
pub fn next_to(layout: Layout, from: Hex, way: Way) -> Hex {
  spots = layout.pieces.keys()
  ahead = spots.filter(spot => match way {
    :left => spot.r == from.r and spot.q < from.q
    :right => spot.r == from.r and spot.q > from.q
    :up => spot.r == from.r - 1
    :down => spot.r == from.r + 1
  })

  ahead.min_by(spot => (column_of(spot) - column_of(from)).abs()) else from
}

// Each row is half a spot off from the last, so a column zigzags.
fn column_of(spot: Hex) -> Int { spot.q + spot.r.floor_div(2) }

pub fn describe(layout: Layout, spot: Hex) -> Text {
  place = layout.pieces.count((other, _) => other.r == spot.r and other.q <= spot.q)
  content = match layout.snake.segments.find(spot) {
    some(0) => "the snake's head"
    some(_) => "the snake"
    none => layout.pieces[spot].label
  }

  "Spot {place} of row {spot.r + 1}: {content}."
}
