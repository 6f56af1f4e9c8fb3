test "a sketch gives the ground, the snake and the things" {
  desert = read("""
    2 1 # ~
     3 b P O
    """)
    else panic("the sketch wasn't read")
  expect desert.snake.segments == [Hex { q: 1, r: 0 }, Hex { q: 0, r: 0 }, Hex { q: 0, r: 1 }]
  expect desert.terrain.all(:stone) == [Hex { q: 2, r: 0 }]
  expect desert.terrain.all(:shade) == [Hex { q: 3, r: 0 }]
  expect desert.terrain.all(:burrow) == [Hex { q: 2, r: 1 }, Hex { q: 3, r: 1 }]
  expect desert.things == [
    Thing { kind: :beetle, spot: Hex { q: 1, r: 1 } },
    Thing { kind: :pebble, spot: Hex { q: 2, r: 1 } },
  ]
}

expect read("") is none
expect read("1 . 2") is none
expect read("1 2 ?") is none
expect read("1 2\n. .") is none
expect read(" 1 2\n. .") is not none

test "marks are written back as they were read" {
  drawn = "  2 1 # ~\n . 3 b P\n. . O"
  expect write(Map.of(marks_of(drawn) else panic("the sketch wasn't read"), pair => pair)) == drawn
}
