import ./sketch

fn desert(text: Str) -> Desert { sketch.read(text) else panic("that isn't a desert") }

// Tries every sequence of moves, without remembering any position.
fn can_win(from: Desert, moves: Int) -> Bool {
  if from.is_won() { return true }
  moves > 0
    and from.snake.moves().any(move => from.after(move) is some(next) and can_win(next, moves - 1))
}

test "the search finds a win that's as short as any, and none that's over its limit" {
  start = desert("""
    ~ . . . .
     . 1 2 3 4
    . . b . .
     . . O . .
    """)
  route = shortest_win(start, 9) else panic("no win was found")
  expect can_win(start, route.size) and not can_win(start, route.size - 1)
  expect shortest_win(start, route.size) == route
  expect shortest_win(start, route.size - 1) is none

  var now = start
  for move in route { now = now.after(move) else panic("a move was refused") }
  expect now.is_won()
}

test "the search ends when there's no way to win" {
  expect shortest_win(desert("b . ~\n 1 2 3"), 1000) is none
}
