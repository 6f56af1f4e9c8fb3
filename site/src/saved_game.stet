// An unfinished game, as the browser keeps it. Only its moves are kept, and they're made again by
// the rules, so no saved text can set up a position that play couldn't reach.
import json { Json }
import ./attempt { Attempt, played }
import ./desert { Desert }
import ./level { Level }
import ./levels
import ./making/design { Design }
import ./snake { Move }

// `level` is the level's key. A made level also has its link's text, since it may have no tile.
pub data SavedGame { level: Text, moves: List<Move>, link: Text? = none }
pub SavedGame is Json { is_saved = true }

// `earlier` has the attempt as it stood before each of its moves.
pub data Game { level: Level, attempt: Attempt, earlier: List<Attempt> = [] }

// Returns none if there's nothing to come back to.
pub fn SavedGame.of(level: Level, attempt: Attempt) -> SavedGame? {
  claim (result is none) == (attempt.tracks.is_empty() or attempt.desert.is_won())
  claim if result is some(saved) {
    saved.level == level.key() and has_moves(attempt, saved.moves)
  }

  if attempt.move_count() == 0 or attempt.desert.is_won() { return none }
  SavedGame {
    level: level.key(),
    moves: attempt.tracks.map(track => track.move),
    link: level.made.map(solved => Design { name: level.name, layout: solved.layout }.to_link()),
  }
}

// Returns none if the game is to be dropped, or is in a made level, which has to be solved first.
pub fn SavedGame.resume(self) -> Game? {
  claim (result is not none)
    == (levels.named(@level) is some(level) and is_unfinished(level.start(), @moves))
  claim if result is some(game) {
    game.level.name == @level
      and game.level == levels.named(@level)
      and is_made_by(game.attempt, game.level.start(), @moves)
      and game.earlier.size == @moves.size
      and every count, before in game.earlier {
        is_made_by(before, game.level.start(), @moves[..count])
      }
  }

  @resume_in(try levels.named(@level))
}

// Returns none if the game is to be dropped.
pub fn SavedGame.resume_in(self, level: Level) -> Game? {
  claim (result is not none) == (level.key() == @level and is_unfinished(level.start(), @moves))
  claim if result is some(game) {
    identical(game.level, level)
      and is_made_by(game.attempt, level.start(), @moves)
      and game.earlier.size == @moves.size
      and every count, before in game.earlier { is_made_by(before, level.start(), @moves[..count]) }
  }

  if level.key() != @level { return none }
  spec start = level.start()
  var attempt = Attempt(level.start()), earlier = List<Attempt>()
  for made, move in @moves {
    invariant earlier.size == made and is_made_by(attempt, start, @moves[..made])

    proof refusal_lasts(start, @moves, made + 1)
    next = try attempt.after(move)
    earlier.push(attempt)
    attempt = next
  }

  if @moves.is_empty() or attempt.desert.is_won() { return none }
  Game { level, attempt, earlier }
}

spec fn has_moves(attempt: Attempt, moves: [Move]) -> Bool {
  attempt.tracks.size == moves.size and every i, track in attempt.tracks { track.move == moves[i] }
}

spec fn is_made_by(attempt: Attempt, start: Desert, moves: [Move]) -> Bool {
  identical(some(attempt.desert), played(start, moves)) and has_moves(attempt, moves)
}

spec fn is_unfinished(start: Desert, moves: [Move]) -> Bool {
  not moves.is_empty() and played(start, moves) is some(end) and not end.is_won()
}

// No later move can make up for one that's refused.
proof fn refusal_lasts(start: Desert, moves: [Move], count: Int) {
  require 0 <= count <= moves.size
  claim if played(start, moves[..count]) is none { played(start, moves) is none }

  if count < moves.size { refusal_lasts(start, moves[..moves.size - 1], count) }
}
