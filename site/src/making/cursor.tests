import ./samples { of_level, spot_of }

test "the arrow keys reach every spot of every clearing, and no other" {
  layout = of_level(each(1..=18))
  var reached: List<Hex> = [spot_of(layout, 1, 1)], index = 0
  while index < reached.size {
    for way in Way.all {
      next = next_to(layout, reached[index], way)
      if not reached.has(next) { reached.push(next) }
    }

    index += 1
  }

  expect Set.of(reached) == Set.of(layout.pieces.keys())
}

test "a pointer is on the spot that it's over, and on none outside the clearing" {
  layout = of_level(1)
  for spot in layout.pieces.keys() {
    expect spot_at(layout, center_of(spot) + Point { x: 0.4, y: 0.2 }) == spot
  }

  expect spot_at(layout, center_of(spot_of(layout, 1, 1)) - Point { x: 0.6 }) is none
}
