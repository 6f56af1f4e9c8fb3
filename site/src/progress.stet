// What the browser remembers between visits.
import json
import storage
import ./attempt { Attempt }
import ./level { Level }
import ./levels { levels }
import ./notice
import ./saved_game { Game, SavedGame }
import ./scores { Progress }

pub const scores_key = "sidewinder-steps"

// The game has a key of its own, so that nothing which befalls it can touch the scores.
pub const game_key = "sidewinder-steps-game"

live saved =
  storage.slot(scores_key, Progress(), from_text: Progress.from_text, to_text: Progress.to_text)

// If there's no room to mend the damage, it's found again at each save.
var damage_told_of: Text? = none

pub live is_muted = @saved.value.is_muted
pub live total_stars = levels.sum(level => stars_in(level))

pub fn best_under(key: Str) -> Int? { @saved.value.fewest_moves.get(key) }
pub fn best_in(level: Level) -> Int? { best_under(level.key()) }
pub fn stars_in(level: Level) -> Int { best_in(level).map(moves => level.stars_for(moves)) else 0 }

fn last_played() -> Level {
  levels.first_where(level => level.name == @saved.value.last_played) else levels[0]
}

// The unfinished game, or else a new one in the last numbered level.
pub fn last_game() -> Game {
  claim never uses Storage.set

  if unfinished_game()?.resume() is some(game) { return game }
  level = last_played()
  Game { level, attempt: Attempt(level.start()) }
}

// The unfinished game if it's in this level, or else a new one, which drops it. It's read afresh,
// since another tab may have played, or its check may have been cancelled.
pub fn turn_to(level: Level) -> Game {
  // Going to a level never saves over a game that could go on in it.
  claim before Storage.set(_, _, _) {
    last unfinished_game() returned kept and kept?.resume_in(level) is none
  }

  if unfinished_game()?.resume_in(level) is some(game) { return game }
  attempt = Attempt(level.start())
  record_game(level, attempt)
  Game { level, attempt }
}

pub fn unfinished_game() -> SavedGame? {
  json.try_decode<SavedGame>(try Storage.get(:local, game_key))
}

pub fn record_game(level: Level, attempt: Attempt) {
  claim before Storage.set(_, key, _) { key != scores_key }

  // If there's no room for this game, an older one mustn't come back in its place.
  if SavedGame.of(level, attempt) is some(game)
      and Storage.set(:local, game_key, json.encode(game)) {
    return
  }

  _ = Storage.set(:local, game_key, none)
}

pub fn record_visit(level: Level) {
  mend()
  @saved.change(it => it.record_visit(level.name))
}

pub fn record_win(level: Level, won: Attempt) {
  proved require won.desert.is_won()

  mend()
  @saved.change(it => it.record_win(level, won))
}

pub fn toggle_sound() {
  mend()
  @saved.change(it => it.toggle_sound())
}

task mend_at_start { mend() }

// If a best can't be read, this says so, and saves the rest so that it needn't be said again. It
// has to come before any other save, which would drop that best without a word.
fn mend() {
  text = Storage.get(:local, scores_key) else return
  found = scores.salvage(text)
  if not found.has_loss or @damage_told_of == text { return }
  notice.show(:lost_scores)
  @damage_told_of = text
  _ = Storage.set_if_unchanged(:local, scores_key, text, found.progress.to_text())
  _ = Storage.set(:local, "{scores_key}.unread", text)
}
