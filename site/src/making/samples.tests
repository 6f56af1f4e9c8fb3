// Layouts for tests.
import ../hex { Hex }
import ../levels { levels }
import ./layout { Layout, Piece }
import ./par { Solved }

pub fn of_level(number: Int) -> Layout {
  Layout.from_sketch(levels[number - 1].sketch) else panic("that level has no layout")
}

// Spots are named as a player would count them: from the left, in rows from the top, from 1.
pub fn spot_of(layout: Layout, place: Int, row: Int) -> Hex {
  layout.pieces.keys().filter(spot => spot.r == row - 1)[place - 1]
}

pub fn put(layout: Layout, piece: Piece, place: Int, row: Int) -> Layout {
  layout.with_piece(piece, spot_of(layout, place, row)) else panic("the snake is there")
}

pub fn solved(layout: Layout) -> Solved {
  :par(found) = par.find(layout) else panic("that layout has no par")
  found
}

// The first level with one more stone, whose par is 5.
pub fn five_mover() -> Layout { put(of_level(1), :stone, 4, 4) }

// The fourth level with one more stone, whose par is 4.
pub fn detour() -> Layout { put(of_level(4), :stone, 2, 1) }
