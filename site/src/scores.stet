// The record that the browser keeps. Other files can change it only by the methods here.
import json { Json }
import ./attempt { Attempt }
import ./level { Level }
import ./levels

// Levels go by their keys, so that scores survive a change in their order.
pub type Progress {
  pub readonly fewest_moves: Map<Text, Int> = Map(),
  pub readonly last_played: Text = "",
  pub readonly is_muted: Bool = false,

  // The JSON of each best for a level that this page doesn't know, which is saved as it was found.
  unknown_bests: Map<Text, Text> = Map(),
}
  // No best score is ever lost, or gets worse.
  claim every method { keeps_scores(old self, self) }

pub Progress is Json {
  is_saved = true
  skip unknown_bests
}

spec fn keeps_scores(before: Progress, after: Progress) -> Bool {
  every name, moves in before.fewest_moves {
    after.fewest_moves.get(name) is some(best) and best <= moves
  }
}

pub fn Progress.new() -> Progress { Progress {} }

pub fn Progress.record_visit(edit self, name: Str) {
  claim @fewest_moves == old @fewest_moves

  @last_played = name
}

pub fn Progress.toggle_sound(edit self) {
  claim @fewest_moves == old @fewest_moves

  @is_muted = not @is_muted
}

// A score can never be taken back, so it has to be the count of an attempt that really was won.
pub fn Progress.record_win(edit self, level: Level, won: Attempt) {
  proved require won.desert.is_won()
  spec name = level.key()
  spec earlier = (old @fewest_moves).get(name)
  spec moves = won.tracks.size
  claim @fewest_moves.get(name) == if earlier is some(best) and best < moves { best } else { moves }
  claim every other: Text {
    other == name or @fewest_moves.get(other) == (old @fewest_moves).get(other)
  }

  edit best = @fewest_moves.get_or_insert(level.key(), won.move_count())
  best = min(best, won.move_count())
}

// `has_loss` is whether a best was left out, or may have been.
pub data Salvage { progress: Progress, has_loss: Bool }

// Keeps every part of the saved text that's good.
pub fn salvage(text: Str) -> Salvage {
  // No score is ever read that a real win couldn't match.
  claim every name, best in result.progress.fewest_moves {
    levels.par_of(name) is some(par) and best >= par
  }

  unreadable = Salvage { progress: Progress(), has_loss: true }
  saved = json.parse_with(text, json.Options {
    allow_duplicates: true,
    keep_deeper_raw: true,
  }) catch _ {
    return unreadable
  }

  fields = saved.root().as_object() else return unreadable

  bests = saved.at("fewest_moves")
  var has_loss = bests.value() is not :object(_) | :missing
  var fewest_moves = Map<Text, Int>(), unknown_bests = Map<Text, Text>()
  for member in (bests.as_object() else json.no_members) {
    match (levels.par_of(member.name), whole_number(member.value)) {
      (none, _) => unknown_bests[member.name] = member.value.json()
      (some(par), some(best)) if best >= par => fewest_moves[member.name] = best
      else => has_loss = true
    }
  }

  Salvage {
    progress: Progress { ..from_good_fields(fields), fewest_moves, unknown_bests },
    has_loss,
  }
}

// A field that can't be read is left out, and so gets its default.
fn from_good_fields(fields: json.Members) -> Progress {
  var good = json.object(), progress = Progress()
  for field in fields {
    if good.has_name(field.name) { continue }
    more = good.raw(field.name, field.value.json())
    progress = json.try_decode<Progress>((copy more).finish()) else continue
    good = more
  }

  progress
}

// It may be written as 2.0, but not in quotes.
fn whole_number(value: json.Node) -> Int? {
  if value.value() is not :number(_) { return none }
  value.decimal(Int.min_value(), Int.max_value(), 0) catch _ { return none }
}

pub fn Progress.from_text(text: Str) -> Progress? { salvage(text).progress }

pub fn Progress.to_text(self) -> Text {
  var bests = json.object()
  for name, moves in @fewest_moves { bests = bests.int(name, moves) }
  for name, value in @unknown_bests { bests = bests.raw(name, value) }
  json
    .object()
    .object("fewest_moves", bests)
    .text("last_played", @last_played)
    .bool("is_muted", @is_muted)
    .finish()
}
