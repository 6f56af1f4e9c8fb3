import ./levels { levels }
import ./sketch

fn desert(text: Str) -> Desert { sketch.read(text) else panic("that isn't a desert") }

// Tries every sequence of moves, without remembering any position.
fn can_win(from: Desert, moves: Int) -> Bool {
  if from.is_won() { return true }
  moves > 0
    and from.snake.moves().any(move => from.after(move) is some(next) and can_win(next, moves - 1))
}

test "the search finds a win that's as short as any, and none that's over its limit" {
  start = desert("""
    ~ . . . .
     . 1 2 3 4
    . . b . .
     . . O . .
    """)
  route = shortest_win(start, 9) else panic("no win was found")
  expect can_win(start, route.size) and not can_win(start, route.size - 1)
  expect shortest_win(start, route.size) == route
  expect shortest_win(start, route.size - 1) is none

  var now = start
  for move in route { now = now.after(move) else panic("a move was refused") }
  expect now.is_won()
}

test "the search ends when there's no way to win" {
  expect shortest_win(desert("b . ~\n 1 2 3"), 1000) is none
}

// A second search, which shares nothing with the first but `Desert.after`. It tries any numbers as
// a move, and keeps every position that can be reached in each count of moves.
fn fewest_moves(start: Desert, most_moves: Int) -> Int? {
  var reached: List<Desert> = [start]
  for count in 0..most_moves {
    if reached.any(position => position.is_won()) { return count }
    var next = Map<(List<Hex>, List<Thing>), Desert>()
    for position in reached {
      for after in outcomes(position) { next[(after.snake.segments, after.things)] = after }
    }

    reached = next.values()
  }

  if reached.any(position => position.is_won()) { most_moves } else { none }
}

fn outcomes(from: Desert) -> List<Desert> {
  var moves = List<Move>()
  for segment in 0..from.snake.length() {
    for other in 0..from.snake.length() { moves.push(:flip(segment, other)) }
    for angle in 0..6 { moves.push(:swing(segment, angle)) }
  }

  moves.filter_map(move => from.after(move))
}

fn after_moves(start: Desert, moves: [Move]) -> Desert {
  var now = start
  for move in moves { now = now.after(move) else panic("a move was refused") }
  now
}

test "a plain search finds no win under par in any level either" {
  set_time_limit(120s)
  level = levels[each(0..levels.size)]
  expect fewest_moves(level.start(), level.par() - 1) is none
}

// This is where a player asks for a hint: one move off the route, and not far from its end.
test "off the route, the search agrees with a plain one, and its route wins" {
  set_time_limit(120s)
  level = levels[each(0..levels.size)]
  for astray in outcomes(after_moves(level.start(), level.route[..max(level.par() - 2, 0)])) {
    found = shortest_win(astray, 3)
    expect found?.size == fewest_moves(astray, 3)
    if found is some(route) { expect after_moves(astray, route).is_won() }
  }
}
