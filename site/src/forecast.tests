import ./sketch

fn clashes_of(move: Move) -> List<Hex> {
  crowded = sketch.read("""
    . # b .
     1 2 3 4
    . p . .
    """)
    else panic("that isn't a desert")
  of(crowded, move).clashes
}

test "a refused move is crossed out just where it would hit" {
  expect clashes_of(:swing(1, 1)) == [Hex { q: 1, r: 0 }]
  expect clashes_of(:swing(1, 2)) == [Hex { q: 2, r: 0 }]
  expect Set.of(clashes_of(:swing(1, 3))) == Set.of([Hex { q: 2, r: 1 }])
  expect clashes_of(:swing(1, 5)) == [Hex { q: 0, r: 2 }]
  expect clashes_of(:swing(2, 1)) == []
  expect clashes_of(:flip(0, 3)) == []
}
