// One try at a level: how the desert stands, and the track that each move has left in it.
import ./desert { Desert }
import ./snake { Move, Snake }

// The move, and the snake as it lay after it.
pub data Track { move: Move, snake: Snake }

pub data Attempt { desert: Desert, tracks: List<Track> = [] }

pub fn Attempt.move_count(self) -> Int { @tracks.size }

// Returns none if the move is refused, or the level is already won.
pub fn Attempt.after(self, move: Move) -> Attempt? {
  if @desert.is_won() { return none }
  desert = try @desert.after(move)
  Attempt { desert, tracks: @tracks + [Track { move, snake: desert.snake }] }
}
