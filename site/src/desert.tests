import ./levels { levels }
import ./point { Point, center_of }
import ./sketch

fn desert(text: Str) -> Desert { sketch.read(text) else panic("that isn't a desert") }

// Expects the move to turn one sketch into the other.
fn expect_move(before: Str, move: Move, after: Str) {
  result = desert(before).after(move) else panic("the move was refused")
  expect result.snake == desert(after).snake
  expect Set.of(result.things) == Set.of(desert(after).things)
}

test "a landing shoves things along its whole length, and planted segments shove nothing" {
  before = """
    . . 2 3 4 . .
     b 1 . . 5 b .
    . . . . . . .
     . p . b . . .
    . . . . . . .
     . . . . . . .
    """
  after = """
    . . . . . . .
     b 1 . . 5 b .
    . . 2 3 4 . .
     . . . . . . .
    . p . . . . .
     . . . b . . .
    """
  expect_move(before, :flip(0, 4), after)
}

test "a swing passes over stones, beetles and pebbles without disturbing them" {
  before = """
    . . . . . .
     . b p . . .
    . . . # . .
     1 2 3 . . .
    . . 4 . . .
     6 5 . . . .
    """
  after = """
    . . . . . .
     . b p . . .
    . . . # . .
     . . 3 2 1 .
    . . 4 . . .
     6 5 . . . .
    """
  expect_move(before, :swing(2, 3), after)
}

test "a beetle that a loop presses from both sides stays put" {
  before = """
    . . 3 4 . .
     . 2 . 5 . .
    . . 1 6 . .
     . . b . . .
    . . . . . .
     . . . . . .
    """
  after = """
    . . . . . .
     . . . . . .
    . . 1 6 . .
     . 2 b 5 . .
    . . 3 4 . .
     . . . . . .
    """
  expect_move(before, :flip(0, 5), after)
}

test "each refusal gives its reason" {
  crowded = desert("""
    . # b .
     1 2 3 4
    . p . .
    """)
  expect crowded.refusal_of(:flip(0, 3)) == :nothing_moves
  expect crowded.refusal_of(:flip(0, 1)) == :nothing_moves
  expect crowded.refusal_of(:swing(9, 1)) == :nothing_moves
  expect crowded.refusal_of(:swing(1, 1)) == :on_a_stone
  expect crowded.refusal_of(:swing(1, 2)) == :on_a_beetle
  expect crowded.refusal_of(:swing(1, 3)) == :on_itself
  expect crowded.refusal_of(:swing(1, 4)) is none
  expect crowded.refusal_of(:swing(1, 5)) == :on_a_pebble
  expect desert("1 2 3 4").refusal_of(:swing(1, 1)) == :off_the_sand
}

test "a win takes both the head in the shade and every beetle home" {
  start = desert("""
    . . ~ b O
     1 2 . . .
    . 3 . . .
     . 4 . ~ .
    """)
  both = start.after(:swing(1, 2)) else panic("the move was refused")
  expect both.is_won() and both.beetles_home() == 1 and both.beetle_count() == 1

  stray = desert("b . ~\n 1 2 3").after(:swing(1, 2)) else panic("the move was refused")
  expect stray.is_in_shade() and not stray.is_won()

  sunny = desert("~ . . b O\n 1 2 3").after(:swing(1, 2)) else panic("the move was refused")
  expect sunny.beetles_home() == 1 and not sunny.is_won()
}

// The rule as a person would measure it on the picture, with none of the grid's arithmetic. It
// gives the nearest spot that lies directly away from the landed segments beside `from`.
fn measured_goal(from: Hex, landed: [Hex]) -> Hex? {
  here = center_of(from)
  var away = Point {}
  for segment in landed {
    if center_of(segment).distance_to(here) < 1.01 { away += here - center_of(segment) }
  }

  if away.length() < 0.01 { return none }
  for distance in [1.0, 3.0.sqrt()] {
    goal = here + away * (distance / away.length())
    for q in from.q - 2..=from.q + 2 {
      for r in from.r - 2..=from.r + 2 {
        if center_of(Hex { q, r }).distance_to(goal) < 0.01 { return Hex { q, r } }
      }
    }
  }

  panic("no spot lies directly away")
}

fn is_bare(desert: Desert, spot: Hex) -> Bool {
  desert.obstacle_at(spot) is none and not desert.snake.segments.has(spot)
}

fn expect_as_measured(before: Desert, move: Move, after: Desert) {
  landed = after.snake.lifted_segments(move)
  goals =
    before.things.map(thing => if thing.is_home { none } else { measured_goal(thing.spot, landed) })
  for i, thing in before.things {
    goal = goals[i] else thing.spot
    if after.things[i].spot == goal { continue }

    // It didn't get there, so it must have stayed put, and something must be in its way.
    expect after.things[i] == thing
    ways =
      after.terrain.spots.keys().filter(spot => spot.touches(goal) and spot.touches(thing.spot))
    is_walled = not goal.touches(thing.spot) and not ways.any(spot => is_bare(after, spot))
    expect not is_bare(after, goal) or is_walled or goals.count(other => other == goal) > 1
  }
}

test "in any game, things roll as the picture says they should" (walk: [u8; 8], level: u8) {
  var now = levels[level % levels.size].start()
  for number in walk {
    var outcomes = List<Desert>()
    for move in now.snake.moves() {
      next = now.after(move) else continue
      expect_as_measured(now, move, next)
      outcomes.push(next)
    }

    if outcomes.is_empty() { return }
    now = outcomes[number % outcomes.size]
  }
}
