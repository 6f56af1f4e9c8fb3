// One puzzle, and how a win in it is scored.
import ./attempt { is_shortest_win }
import ./desert { Desert }
import ./making/par { Solved }
import ./sketch
import ./snake { Move }

pub table Hour | title: Str {
  morning      | "Morning"
  noon         | "Noon"
  dusk         | "Dusk"
}

// `route` is one of the shortest ways to win. `made` is none unless a player made the level.
pub data Level {
  name: Text,
  hour: Hour,
  tip: Text,
  sketch: Text,
  route: List<Move>,
  made: Solved? = none,
} where made is not some(solved) or (sketch == solved.layout.sketch() and route == solved.route)

pub fn Level.of(solved: Solved, name: Str) -> Level {
  Level {
    name,
    hour: :noon,
    tip: "This level was made by hand, and can be won in {solved.route.size.with_noun("move", "moves")}.",
    sketch: solved.layout.sketch(),
    route: solved.route,
    made: solved,
  }
}

pub fn Level.start(self) -> Desert { sketch.read(@sketch) else panic("a level's sketch is wrong") }
pub fn Level.par(self) -> Int { @route.size }

// Wherever a made level came from, it can be won in its par and no fewer.
pub proof fn made_level_has_true_par(level: Level) {
  claim if level.made is not none {
    level.par() == level.route.size and is_shortest_win(level.start(), level.route)
  }
}

// What a level's best is saved under. A made level is its layout, whatever it's called.
pub fn Level.key(self) -> Text {
  if @made is none { @name } else { made_key(@sketch, @par()) }
}

const made_prefix = "Made, with par "

// The par is in it so that a best can be judged without a search, even once its tile is gone.
pub fn made_key(drawn: Str, par: Int) -> Text { "{made_prefix}{par}:{drawn}" }

// Returns none if that isn't a made level's key.
pub fn par_in(key: Str) -> Int? { (try key.strip_prefix(made_prefix)).cut(':').0.to_int() }

// A win this many moves over par still gets two stars.
pub const spare_moves = 3

pub fn Level.stars_for(self, moves: Int) -> Int {
  claim result == stars_against(@route.size, moves)

  stars_against(@par(), moves)
}

pub fn stars_against(par: Int, moves: Int) -> Int {
  spec over_par = moves - par
  claim (result == 3) == (over_par <= 0)
  claim (result == 2) == (1 <= over_par <= 3)
  claim (result == 1) == (over_par > 3)

  if moves <= par { 3 } else if moves <= par + spare_moves { 2 } else { 1 }
}
