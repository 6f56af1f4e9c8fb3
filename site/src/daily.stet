// Makes a new level for each date. The snake is walked across the sand first, and then beetles and
// burrows are put where that walk would herd them, so there's always a way to win.
import random { Rng }
import time { Date }
import ./desert { Desert }
import ./hex { Hex, directions }
import ./level { Hour, Level }
import ./sketch
import ./snake { Move }
import ./solver

const title = "Dune of "
pub const par = 4
const stone_count = 4

pub const clearing = """
    . . . . . . .
   . . . . . . . .
  . . . . . . . . .
   . . . . . . . .
  . . . . . . . . .
   . . . . . . . .
    . . . . . . .
  """

// The mark on each spot of a sketch that's being filled in.
type Marks = Map<Hex, u8>

pub fn level_for(date: Date) -> Level {
  var rng = random.new(date.day_number())
  loop {
    (marks, route) = try_to_draw(edit rng) else continue
    return Level {
      name: "{title}{date}",
      hour: Hour.all[rng.below(Hour.all.size)],
      tip: "The wind shapes a new dune every day, and everyone gets the same one.",
      sketch: sketch.write(marks),
      route,
    }
  }
}

// Returns none if that isn't a dune's name.
pub fn date_of(name: Str) -> Date? { Date.parse(try name.strip_prefix(title)) }

fn try_to_draw(edit rng: Rng) -> (Marks, List<Move>)? {
  var marks = Map.of(try sketch.marks_of(clearing), pair => pair)
  if not add_snake(edit marks, edit rng) { return none }
  for _ in 0..stone_count { marks[try bare_spot(marks, edit rng)] = '#' }
  route = try wander(try desert_of(marks), edit rng)

  head = (try played(marks, route)).snake.head()
  for spot in [head, head.plus(directions[0]), head.plus(directions[1])] {
    if marks.get(spot) == '.' { marks[spot] = '~' }
  }

  for _ in 0..2 + rng.below(2) { marks = try with_thing(marks, 'b', route, edit rng) }
  if rng.chance(0.5) { marks = try with_thing(marks, 'p', route, edit rng) }
  if solver.shortest_win(try desert_of(marks), par - 1) is not none { return none }
  (marks, route)
}

// Returns false if the snake ran into itself or out of the clearing.
fn add_snake(edit marks: Marks, edit rng: Rng) -> Bool {
  var spot = Hex { q: 0, r: 3 }, heading = rng.below(6)
  for number in "123456".bytes {
    if marks.get(spot) != '.' { return false }
    marks[spot] = number
    heading = (heading + 5 + rng.below(3)) % 6
    spot = spot.plus(directions[heading])
  }

  true
}

fn bare_spot(marks: Marks, edit rng: Rng) -> Hex? {
  rng.choice(marks.keys().filter(spot => marks.get(spot) == '.'))
}

// Each move is the best of a few, by how far to the right it takes the snake.
fn wander(start: Desert, edit rng: Rng) -> List<Move>? {
  var desert = start, route = List<Move>()
  for _ in 0..par {
    allowed = desert.snake.moves().filter(move => desert.refusal_of(move) is none)
    few = rng.sample(allowed, min(allowed.size, 6))
    move = try few.max_by(move => desert.snake.shape_after(move).sum(spot => 2 * spot.q + spot.r))
    desert = try desert.after(move)
    route.push(move)
  }

  if route.any(move => move is :flip(_, _)) { route } else { none }
}

// Adds a beetle or a pebble that the route rolls. A beetle gets a burrow where it ends up.
fn with_thing(marks: Marks, mark: u8, route: [Move], edit rng: Rng) -> Marks? {
  for _ in 0..20 {
    spot = try bare_spot(marks, edit rng)
    var next = copy marks
    next[spot] = mark
    index = try (try desert_of(next)).things.find_where(thing => thing.spot == spot)
    rest = (played(next, route) else continue).things[index].spot
    if rest == spot { continue }
    if mark == 'b' and next.get(rest) == '.' { next[rest] = 'O' }
    if played(next, route) is some(end) and end.is_won() { return next }
  }

  none
}

fn desert_of(marks: Marks) -> Desert? { sketch.read(sketch.write(marks)) }

fn played(marks: Marks, route: [Move]) -> Desert? {
  var desert = try desert_of(marks)
  for move in route { desert = try desert.after(move) }
  desert
}
