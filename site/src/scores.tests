import time { Date }
import ./levels { levels }
import ./making/layout { Layout }
import ./making/samples

fn bests_in(text: Str) -> List<(Text, Int)> {
  salvage(text).progress.fewest_moves.map((name, best) => (copy name, best))
}

// json.encode is how the page saved a record before it could salvage one.
test "good scores read back, whether they were saved now or before" (
  over_par: List<(u8, u16)>,
  dunes: List<(Date, u16)>,
  last_played: Text,
  is_muted: Bool,
) {
  var progress = Progress { last_played, is_muted }
  for (index, extra) in over_par {
    level = levels[Int(index) % levels.size]
    progress.fewest_moves[level.name] = level.route.size + extra
  }

  for (date, extra) in dunes { progress.fewest_moves["Dune of {date}"] = 4 + Int(extra) }
  for text in [json.encode(progress), progress.to_text()] {
    expect salvage(text) == Salvage { progress, has_loss: false }
  }
}

test "a whole number is good however it's written" {
  expect bests_in(`{"fewest_moves":{"First Shade":1.0,"The Flip":2e1}}`)
    == [("First Shade", 1), ("The Flip", 20)]
  expect bests_in(`{"fewest_moves":{"The Flip":"9007199254740993000"}}`).is_empty()
}

test "a repeated name costs no good score" {
  text = `{"fewest_moves":{"The Flip":2,"The Flip":-5,"X":1,"X":2},"is_muted":1,"is_muted":2}`
  expect bests_in(salvage(text).progress.to_text()) == [("The Flip", 2)]
}

test "what's mended has nothing more to lose" (sample: json.Sample, text: Text) {
  value = sample.tree().json()
  for saved in [text, value, "\{\"fewest_moves\":\{\"The Flip\":{value},\"X\":{value}\}\}"] {
    progress = salvage(saved).progress
    expect salvage(progress.to_text()) == Salvage { progress, has_loss: false }
  }
}

test "a value that's nested very deeply costs no good score" {
  deep = "[".repeat(20_000) + "]".repeat(20_000)
  text = `{"fewest_moves":{"The Flip":2,"X":DEEP},"is_muted":DEEP}`.replace("DEEP", deep)
  expect bests_in(salvage(text).progress.to_text()) == [("The Flip", 2)]
}

expect not salvage("\{\}").has_loss

fn made(layout: Layout, name: Str) -> Level { Level.of(samples.solved(layout), name) }

fn win(edit progress: Progress, level: Level) {
  var attempt = Attempt(level.start())
  for move in level.route {
    attempt = attempt.after(move) else panic("a move was refused")
  }

  if attempt.desert.is_won() { progress.record_win(level, attempt) }
}

test "a made level's best goes by its layout, and never by its name" {
  name = each("First Shade", "The Flip", "Dune of 2027-03-01")
  (long, short) = (made(samples.five_mover(), name), made(samples.of_level(1), name))
  var progress = Progress()
  for level in [levels[1], long, short] { win(edit progress, level) }
  expect bests_in(progress.to_text()) == [("The Flip", 2), (long.key(), 5), (short.key(), 1)]
  expect made(samples.five_mover(), "Another").key() == long.key()
}

// Players' bests are saved under this text, so it can't change.
expect made(samples.detour(), "Detour").key()
  == "Made, with par 4:  . # . . ~ ~ .\n . 2 3 4 . ~ . .\n. 1 . # 5 . . . .\n"
    + " . . # # 6 . . .\n. . . . # . . . .\n . . . . . . . ."

test "a made level's best is bad if it's under par, like any other" {
  key = json.quote(made(samples.five_mover(), "Mine").key())
  found = salvage(`{"fewest_moves":{"The Flip":2,KEY:4}}`.replace("KEY", key))
  expect found.has_loss and bests_in(found.progress.to_text()) == [("The Flip", 2)]
}
