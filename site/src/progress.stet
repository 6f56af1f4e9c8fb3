// What the browser remembers between visits.
import storage
import ./attempt { Attempt }
import ./level { Level }
import ./levels { levels }
import ./scores { Progress }

live saved = storage.slot("sidewinder-steps", Progress())

pub live is_muted = @saved.value.is_muted
pub live total_stars = levels.sum(level => stars_in(level))

pub fn best_in(level: Level) -> Int? { @saved.value.fewest_moves.get(level.name) }
pub fn stars_in(level: Level) -> Int { best_in(level).map(moves => level.stars_for(moves)) else 0 }

pub fn last_played() -> Level {
  levels.first_where(level => level.name == @saved.value.last_played) else levels[0]
}

pub fn record_visit(level: Level) { @saved.change(it => it.record_visit(level.name)) }

pub fn record_win(level: Level, won: Attempt) {
  proved require won.desert.is_won()

  @saved.change(it => it.record_win(level.name, won))
}

pub fn toggle_sound() { @saved.change(it => it.toggle_sound()) }
