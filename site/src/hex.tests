import math
import ./point { center_of, polar }

expect Hex {}.touches(Hex { q: 1, r: -1 })
expect not Hex {}.touches(Hex { q: 1, r: 1 })
expect not Hex {}.touches(Hex {})

test "a sixth of a turn leads from each direction to the next" {
  index = each(0..6)
  angle = each(0..6)
  expect directions[index].turned(angle) == directions[(index + angle) % 6]
}

// The claims about swings take this for granted.
test "in the picture, the directions run clockwise from the right" {
  index = each(0..6)
  angle = F64(index) * math.tau / 6.0
  expect center_of(directions[index]).distance_to(polar(1.0, angle)) < 0.000001
}

test "mirroring twice changes nothing" (q: i8, r: i8, line: Sixths) {
  step = Hex { q, r }
  expect step.mirrored(line).mirrored(line) == step
}

expect Hex { q: 0, r: 1 }.mirrored(0) == Hex { q: 1, r: -1 }
expect Hex { q: 3, r: 0 }.mirror_line() == 0
expect Hex { q: 2, r: 2 }.mirror_line() == 1
expect Hex { q: 2, r: 1 }.mirror_line() is none
