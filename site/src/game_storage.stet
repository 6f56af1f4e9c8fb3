// The one unfinished game that the browser keeps.
import json
import ./attempt { Attempt }
import ./level { Level }
import ./progress { scores_key }
import ./saved_game { Game, SavedGame }

// The game has a key of its own, so that nothing which befalls it can touch the scores.
pub const game_key = "sidewinder-steps-game"

// The unfinished game, or else a new one in the last numbered level.
pub fn last_game() -> Game {
  claim never uses Storage.set

  if unfinished_game()?.resume() is some(game) { return game }
  level = progress.last_played()
  Game { level, attempt: Attempt(level.start()) }
}

// The unfinished game if it's in this level, or else a new one, which drops it. It's read afresh,
// since another tab may have played, or its check may have been cancelled.
pub fn turn_to(level: Level) -> Game {
  // Going to a level never saves over a game that could go on in it.
  claim before Storage.set(_, _, _) {
    last unfinished_game() returned kept and kept?.resume_in(level) is none
  }

  if unfinished_game()?.resume_in(level) is some(game) { return game }
  attempt = Attempt(level.start())
  record_game(level, attempt)
  Game { level, attempt }
}

pub fn unfinished_game() -> SavedGame? {
  json.try_decode<SavedGame>(try Storage.get(:local, game_key))
}

pub fn record_game(level: Level, attempt: Attempt) {
  claim before Storage.set(_, key, _) { key != scores_key }

  // If there's no room for this game, an older one mustn't come back in its place.
  if SavedGame.of(level, attempt) is some(game)
      and Storage.set(:local, game_key, json.encode(game)) {
    return
  }

  _ = Storage.set(:local, game_key, none)
}
