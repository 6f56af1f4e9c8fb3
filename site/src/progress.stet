// What the browser keeps under one key: the bests, the last numbered level and the sound switch.
import storage
import ./attempt { Attempt }
import ./level { Level }
import ./levels { levels }
import ./notice
import ./scores { Progress }

pub const scores_key = "sidewinder-steps"

live saved =
  storage.slot(scores_key, Progress(), from_text: Progress.from_text, to_text: Progress.to_text)

// If there's no room to mend the damage, it's found again at each save.
var damage_told_of: Text? = none

pub live is_muted = @saved.value.is_muted
pub live total_stars = levels.sum(level => stars_in(level))

pub fn best_under(key: Str) -> Int? { @saved.value.fewest_moves.get(key) }
pub fn best_in(level: Level) -> Int? { best_under(level.key()) }
pub fn stars_in(level: Level) -> Int { best_in(level).map(moves => level.stars_for(moves)) else 0 }

pub fn last_played() -> Level {
  levels.first_where(level => level.name == @saved.value.last_played) else levels[0]
}

pub fn record_visit(level: Level) {
  mend()
  @saved.change(it => it.record_visit(level.name))
}

pub fn record_win(level: Level, won: Attempt) {
  proved require won.desert.is_won()

  mend()
  @saved.change(it => it.record_win(level, won))
}

pub fn toggle_sound() {
  mend()
  @saved.change(it => it.toggle_sound())
}

task mend_at_start { mend() }

// If a best can't be read, this says so, and saves the rest so that it needn't be said again. It
// has to come before any other save, which would drop that best without a word.
fn mend() {
  text = Storage.get(:local, scores_key) else return
  found = scores.salvage(text)
  if not found.has_loss or @damage_told_of == text { return }
  notice.show(:lost_scores)
  @damage_told_of = text
  _ = Storage.set_if_unchanged(:local, scores_key, text, found.progress.to_text())
  _ = Storage.set(:local, "{scores_key}.unread", text)
}
