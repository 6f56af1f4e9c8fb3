// Layouts for tests.
import ../hex { Hex }
import ../levels { levels }
import ./layout { Layout, Piece }

pub fn of_level(number: Int) -> Layout {
  Layout.from_sketch(levels[number - 1].sketch) else panic("that level has no layout")
}

// Spots are named as a player would count them: from the left, in rows from the top, from 1.
pub fn spot_of(layout: Layout, place: Int, row: Int) -> Hex {
  layout.pieces.keys().filter(spot => spot.r == row - 1)[place - 1]
}

pub fn put(layout: Layout, piece: Piece, place: Int, row: Int) -> Layout {
  layout.with_piece(piece, spot_of(layout, place, row)) else panic("the snake is there")
}
