// One puzzle, and how a win in it is scored.
import ./desert { Desert }
import ./sketch
import ./snake { Move }

pub table Hour | title: Str {
  morning      | "Morning"
  noon         | "Noon"
  dusk         | "Dusk"
}

// `route` is one of the shortest ways to win.
pub data Level { name: Text, hour: Hour, tip: Text, sketch: Text, route: List<Move> }

pub fn Level.start(self) -> Desert { sketch.read(@sketch) else panic("a level's sketch is wrong") }
pub fn Level.par(self) -> Int { @route.size }

// A win this many moves over par still gets two stars.
pub const spare_moves = 3

pub fn Level.stars_for(self, moves: Int) -> Int {
  spec over_par = moves - @route.size
  claim (result == 3) == (over_par <= 0)
  claim (result == 2) == (1 <= over_par <= 3)
  claim (result == 1) == (over_par > 3)

  if moves <= @par() { 3 } else if moves <= @par() + spare_moves { 2 } else { 1 }
}
