import ./hex

// Builds a snake by walking from its head. Each step is an index into hex.directions.
fn walk(steps: [Sixths]) -> Snake? {
  var segments: List<Hex> = [Hex {}]
  for i, step in steps { segments.push(segments[i].plus(hex.directions[step])) }
  Snake.of(segments)
}

fn snake(steps: [Sixths]) -> Snake { walk(steps) else panic("that isn't a snake") }

expect walk([]) is none
expect walk([0, 2, 4]) is none
expect Snake.of([Hex {}, Hex { q: 2, r: 0 }]) is none

test "a lopsided loop lands as its mirror image" {
  expect snake([0, 5, 1, 0, 0]).moved(:flip(0, 5)) == snake([0, 1, 5, 0, 0])
  expect snake([5, 0, 1]).moved(:flip(0, 3)) == snake([1, 0, 5])
}

test "a loop whose ends don't line up with the grid lands with its bends in the opposite order" {
  expect snake([0, 0, 1]).moved(:flip(0, 3)) == snake([1, 0, 0])
}

test "the nearer end is the one that swings" {
  straight = snake([0, 0, 0, 0, 0])
  expect straight.moved(:swing(3, 1)) == snake([0, 0, 0, 1, 1])
  expect straight.shape_after(:swing(2, 1))[..3]
    == [Hex { q: 2, r: -2 }, Hex { q: 2, r: -1 }, Hex { q: 2, r: 0 }]
}

test "a snake can't fold back onto itself" {
  expect snake([0, 0, 0, 0, 0]).moved(:swing(3, 3)) is none
}

test "a snake of six has ten flips and twenty swings" {
  moves = snake([0, 0, 0, 0, 0]).moves()
  expect moves.count(move => move is :flip(_, _)) == 10 and Set.of(moves).size == 30
}

test "a snake of eight has twenty-one flips and thirty swings" {
  moves = snake([0, 0, 0, 0, 0, 0, 0]).moves()
  expect moves.count(move => move is :flip(_, _)) == 21 and Set.of(moves).size == 51
  expect moves.size == 51
}

// Positive on one side of the line from `start` to `end`, and negative on the other.
fn side(spot: Hex, start: Hex, end: Hex) -> Int {
  (line, offset) = (end.minus(start), spot.minus(start))
  line.q * offset.r - line.r * offset.q
}

test "a flip puts the loop as far over the line as it was before it, and a second undoes it" (
  steps: [Sixths; 5],
) {
  before = walk(steps) else return
  for move in before.moves() {
    :flip(front, back) = move else continue
    after = before.moved(move) else continue
    (start, end) = (before.segments[front], before.segments[back])
    sides_before = before.segments[front..back].map(spot => side(spot, start, end))
    sides_after = after.segments[front..back].map(spot => -side(spot, start, end))
    expect sides_before.sorted() == sides_after.sorted()
    expect after.moved(move) == before
  }
}
