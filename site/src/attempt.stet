// One try at a level: how the desert stands, and the track that each move has left in it.
import ./desert { Desert }
import ./snake { Move, Snake }

// The move, and the snake as it lay after it.
pub data Track { move: Move, snake: Snake }

// Other files can't write these, so the desert can't change without a move being counted.
pub type Attempt { pub readonly desert: Desert, pub readonly tracks: List<Track> }

pub fn Attempt.new(take start: Desert) -> Attempt {
  claim identical(result.desert, start) and result.move_count() == 0

  Attempt { desert: start, tracks: [] }
}

pub fn Attempt.move_count(self) -> Int { @tracks.size }

// Returns none if the move is refused, or the level is already won.
pub fn Attempt.after(self, move: Move) -> Attempt? {
  claim identical(result?.desert, if @desert.is_won() { none } else { @desert.after(move) })
  claim if result is some(next) {
    next.move_count() == @move_count() + 1
      and next.tracks == @tracks + [Track { move, snake: next.desert.snake }]
  }

  if @desert.is_won() { return none }
  desert = try @desert.after(move)
  Attempt { desert, tracks: @tracks + [Track { move, snake: desert.snake }] }
}

// It's none if one of the moves is refused, or follows a win.
pub spec fn played(start: Desert, moves: [Move]) -> Desert? {
  if moves.is_empty() { return start }
  before = try played(start, moves[..moves.size - 1])
  if before.is_won() { none } else { before.after(moves[moves.size - 1]) }
}

pub spec fn wins(start: Desert, moves: [Move]) -> Bool {
  played(start, moves) is some(end) and end.is_won()
}

pub spec fn is_shortest_win(start: Desert, route: [Move]) -> Bool {
  wins(start, route)
    and every other: List<Move> { other.size >= route.size or not wins(start, other) }
}
