// Compares a position with the route by which its level is known to be won.
import ./attempt { Attempt }
import ./desert { Desert }
import ./level { Level }
import ./snake { Move }

// The position before each of the moves.
fn stops(start: Desert, moves: [Move]) -> List<Desert> {
  var all = List<Desert>(), desert = start
  for move in moves {
    all.push(desert)
    desert = desert.after(move) else panic("a move that was made before is refused")
  }

  all
}

// Returns none if the position isn't on the route.
pub fn next_move(level: Level, desert: Desert) -> Move? {
  level.route[try stops(level.start(), level.route).find(desert)]
}

// How many moves ago the attempt was last on the route, given that it's off it now.
pub fn moves_astray(level: Level, attempt: Attempt) -> Int {
  on_route = stops(level.start(), level.route)
  visited = stops(level.start(), attempt.tracks.map(track => track.move))
  last = visited.find_last_where(desert => on_route.has(desert))
    else panic("an attempt starts on its level's route")
  visited.size - last
}
