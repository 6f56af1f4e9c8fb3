import ./sketch

fn desert(text: Str) -> Desert { sketch.read(text) else panic("that isn't a desert") }

// Expects the move to turn one sketch into the other.
fn expect_move(before: Str, move: Move, after: Str) {
  result = desert(before).after(move) else panic("the move was refused")
  expect result.snake == desert(after).snake
  expect Set.of(result.things) == Set.of(desert(after).things)
}

test "a landing shoves things along its whole length, and planted segments shove nothing" {
  before = """
    . . 2 3 4 . .
     b 1 . . 5 b .
    . . . . . . .
     . p . b . . .
    . . . . . . .
     . . . . . . .
    """
  after = """
    . . . . . . .
     b 1 . . 5 b .
    . . 2 3 4 . .
     . . . . . . .
    . p . . . . .
     . . . b . . .
    """
  expect_move(before, :flip(0, 4), after)
}

test "a swing passes over stones, beetles and pebbles without disturbing them" {
  before = """
    . . . . . .
     . b p . . .
    . . . # . .
     1 2 3 . . .
    . . 4 . . .
     6 5 . . . .
    """
  after = """
    . . . . . .
     . b p . . .
    . . . # . .
     . . 3 2 1 .
    . . 4 . . .
     6 5 . . . .
    """
  expect_move(before, :swing(2, 3), after)
}

test "a beetle that a loop presses from both sides stays put" {
  before = """
    . . 3 4 . .
     . 2 . 5 . .
    . . 1 6 . .
     . . b . . .
    . . . . . .
     . . . . . .
    """
  after = """
    . . . . . .
     . . . . . .
    . . 1 6 . .
     . 2 b 5 . .
    . . 3 4 . .
     . . . . . .
    """
  expect_move(before, :flip(0, 5), after)
}

test "each refusal gives its reason" {
  crowded = desert("""
    . # b .
     1 2 3 4
    . p . .
    """)
  expect crowded.refusal_of(:flip(0, 3)) == :nothing_moves
  expect crowded.refusal_of(:flip(0, 1)) == :nothing_moves
  expect crowded.refusal_of(:swing(9, 1)) == :nothing_moves
  expect crowded.refusal_of(:swing(1, 1)) == :on_a_stone
  expect crowded.refusal_of(:swing(1, 2)) == :on_a_beetle
  expect crowded.refusal_of(:swing(1, 3)) == :on_itself
  expect crowded.refusal_of(:swing(1, 4)) is none
  expect crowded.refusal_of(:swing(1, 5)) == :on_a_pebble
  expect desert("1 2 3 4").refusal_of(:swing(1, 1)) == :off_the_sand
}

test "a win takes both the head in the shade and every beetle home" {
  start = desert("""
    . . ~ b O
     1 2 . . .
    . 3 . . .
     . 4 . ~ .
    """)
  both = start.after(:swing(1, 2)) else panic("the move was refused")
  expect both.is_won() and both.beetles_home() == 1 and both.beetle_count() == 1

  stray = desert("b . ~\n 1 2 3").after(:swing(1, 2)) else panic("the move was refused")
  expect stray.is_in_shade() and not stray.is_won()

  sunny = desert("~ . . b O\n 1 2 3").after(:swing(1, 2)) else panic("the move was refused")
  expect sunny.beetles_home() == 1 and not sunny.is_won()
}
