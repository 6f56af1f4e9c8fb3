// The record that the browser keeps. Other files can change it only by the methods here.
import json { Json }
import ./attempt { Attempt }

// Levels go by their names, so that scores survive a change in their order.
pub type Progress {
  pub readonly fewest_moves: Map<Text, Int> = Map(),
  pub readonly last_played: Text = "",
  pub readonly is_muted: Bool = false,
}
  // No best score is ever lost, or gets worse.
  claim every method { keeps_scores(old self, self) }

pub Progress is Json

spec fn keeps_scores(before: Progress, after: Progress) -> Bool {
  every name, moves in before.fewest_moves {
    after.fewest_moves.get(name) is some(best) and best <= moves
  }
}

pub fn Progress.new() -> Progress { Progress {} }

pub fn Progress.record_visit(edit self, name: Str) {
  claim @fewest_moves == old @fewest_moves

  @last_played = name
}

pub fn Progress.toggle_sound(edit self) {
  claim @fewest_moves == old @fewest_moves

  @is_muted = not @is_muted
}

// A score can never be taken back, so it has to be the count of an attempt that really was won.
pub fn Progress.record_win(edit self, name: Str, won: Attempt) {
  proved require won.desert.is_won()
  spec earlier = (old @fewest_moves).get(name)
  spec moves = won.tracks.size
  claim @fewest_moves.get(name) == if earlier is some(best) and best < moves { best } else { moves }
  claim every other: Text {
    other == name or @fewest_moves.get(other) == (old @fewest_moves).get(other)
  }

  edit best = @fewest_moves.get_or_insert(name, won.move_count())
  best = min(best, won.move_count())
}
