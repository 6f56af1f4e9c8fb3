// Plays the page beside a plain model, and compares them after every step.
import random
import test_tabs { css }
import ./desert { Desert }
import ./playing { Player }
import ./words

with test_tabs

// A number picks one of the moves of its kind.
type Step = allowed(Int) | refused(Int) | undo | redo | restart

// Every position that Undo and Redo can reach, with its count of moves.
data Model { positions: List<(Desert, Int)>, at: Int = 0 }

fn Model.go_to(edit self, position: Desert, count: Int) {
  @positions.truncate(@at + 1)
  @positions.push((position, count))
  @at += 1
}

// The moves that have a place on the board, whether or not they're allowed.
fn offered(position: Desert) -> List<Move> {
  position.snake.moves().filter(move => {
    choices.targets(position, choices.pins_of(move)[0]).any(target => target.choice == :make(move))
  })
}

fn try_move(player: Player, edit model: Model, number: Int, is_allowed: Bool) {
  (position, count) = copy model.positions[model.at]
  moves = offered(position).filter(move => (position.after(move) is not none) == is_allowed)
  if moves.is_empty() or position.is_won() { return }
  move = moves[number % moves.size]
  player.hold(position, move)
  expect player.advice() == words.about_forecast(position.snake, forecast.of(position, move))
  player.tab.pointer_up()
  if position.after(move) is some(next) {
    model.go_to(next, count + 1)
  } else {
    player.tab.press("escape")
  }
}

fn expect_as_modeled(steps: [Step]) {
  player = playing.start_level(3)
  tab = player.tab
  tab.set_reduced_motion(true)
  var model = Model { positions: [(player.level.start(), 0)] }
  for step in steps {
    match step {
      :allowed(number) => try_move(player, edit model, number, true)
      :refused(number) => try_move(player, edit model, number, false)
      :undo => {
        tab.press("z")
        if model.at > 0 { model.at -= 1 }
      }
      :redo => {
        tab.press("y")
        if model.at < model.positions.size - 1 { model.at += 1 }
      }
      :restart => {
        tab.press("r")
        if model.positions[model.at].1 > 0 { model.go_to(player.level.start(), 0) }
      }
    }

    (position, count) = model.positions[model.at]
    expect tab.texts(css("#moves, #beetles")) == ["{count}", "{position.beetles_home()} of 3"]
    expect tab.is_disabled("Undo") == (model.at == 0)
    expect tab.is_disabled("Redo") == (model.at == model.positions.size - 1)
  }
}

test "a move drops what could be redone, but a refused move and an idle Restart don't" {
  set_time_limit(120s)
  expect_as_modeled([
    :allowed(7), :allowed(0), :undo, :refused(0), :redo, :undo, :undo, :restart, :redo, :allowed(3),
    :redo, :restart, :allowed(1), :undo, :undo, :allowed(2),
  ])
}

// Generated parameters would mean 200 runs in Chromium, which take six minutes.
test "the count, the preview, Undo and Redo follow random steps" {
  set_time_limit(120s)
  var rng = random.new(each(1, 2, 3))
  var steps = List<Step>()
  for _ in 0..4 {
    steps.extend([
      :allowed(rng.below(99)), :allowed(rng.below(99)), :refused(rng.below(99)), :undo, :redo,
    ])
  }

  steps.push(:restart)
  rng.shuffle(edit steps)
  expect_as_modeled(steps)
}
