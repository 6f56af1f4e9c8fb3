// The desert is a grid of hexagons. This file has its geometry, all in whole numbers.

// A spot on the grid, or the step from one spot to another. q counts to the right, and r counts
// down and to the right.
pub data Hex { q: Int = 0, r: Int = 0 }

// An angle, in sixths of a turn clockwise.
pub type Sixths = Int where 0 <= it < 6

// The steps to a spot's six neighbors, clockwise from the right.
pub const directions = [
  Hex { q: 1, r: 0 },
  Hex { q: 0, r: 1 },
  Hex { q: -1, r: 1 },
  Hex { q: -1, r: 0 },
  Hex { q: 0, r: -1 },
  Hex { q: 1, r: -1 },
]

pub fn Hex.plus(self, step: Hex) -> Hex { Hex { q: @q + step.q, r: @r + step.r } }
pub fn Hex.minus(self, step: Hex) -> Hex { Hex { q: @q - step.q, r: @r - step.r } }

pub spec fn are_neighbors(a: Hex, b: Hex) -> Bool {
  (b.q - a.q, b.r - a.r) is (1, 0) | (0, 1) | (-1, 1) | (-1, 0) | (0, -1) | (1, -1)
}

// Whether `to` is the neighbor of `from` that's this many sixths of a turn clockwise from the
// right.
pub spec fn is_heading(from: Hex, to: Hex, sixths: Int) -> Bool {
  (to.q - from.q, to.r - from.r) == match sixths.floor_mod(6) {
    0 => (1, 0)
    1 => (0, 1)
    2 => (-1, 1)
    3 => (-1, 0)
    4 => (0, -1)
    else => (1, -1)
  }
}

// Whether the line through two spots is this many twelfths of a turn clockwise from level.
pub spec fn runs_along(from: Hex, to: Hex, line: Sixths) -> Bool {
  (q, r) = (to.q - from.q, to.r - from.r)
  match line {
    0 => r == 0
    1 => q == r
    2 => q == 0
    3 => r == -2 * q
    4 => r == -q
    else => q == -2 * r
  }
}

pub fn Hex.touches(self, other: Hex) -> Bool {
  claim result == are_neighbors(self, other)

  (q, r) = (other.q - @q, other.r - @r)
  self != other and -1 <= q <= 1 and -1 <= r <= 1 and -1 <= q + r <= 1
}

pub fn Hex.turned(self, angle: Sixths) -> Hex {
  match angle {
    0 => self
    1 => Hex { q: -@r, r: @q + @r }
    2 => Hex { q: -@q - @r, r: @q }
    3 => Hex { q: -@q, r: -@r }
    4 => Hex { q: @r, r: -@q - @r }
    else => Hex { q: @q + @r, r: -@q }
  }
}

// The grid has six lines of symmetry through each spot. Line 0 is level, and each of the others is
// 30 degrees on from the one before.
pub fn Hex.mirrored(self, line: Sixths) -> Hex { Hex { q: @q + @r, r: -@r }.turned(line) }

// The line of symmetry that this step runs along, if there is one.
pub fn Hex.mirror_line(self) -> Sixths? {
  claim if result is some(line) { @mirrored(line) == self }
  claim if result is none {
    every line: Sixths { @mirrored(line) != self }
  }

  for line in 0..6 {
    if @mirrored(line) == self { return line }
  }

  none
}
