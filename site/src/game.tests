// Plays the page beside a plain model, and compares them after every step.
import random
import test_tabs { BrowserTab, css }
import ./browsing { wait_for_search }
import ./desert { Desert }
import ./level { Level }
import ./levels { levels }
import ./making/editing
import ./making/samples { five_mover }
import ./playing { Player }
import ./point { center_of }
import ./pointing { Pointing }
import ./saved_game { SavedGame }
import ./words

with test_tabs

// A number picks one of the moves of its kind. `win` starts over and plays the level's route.
// `open_tile` and `open_link` are the two ways into one made level.
type Step =
  | allowed(Int)
  | refused(Int)
  | undo
  | redo
  | restart
  | win
  | open(number: Int)
  | open_dune
  | open_tile
  | open_link
  | reload
  | reload_and_cancel
  | switch_tab

// A game is its level, and each position that it has been in, from the start.
data Game { level: Level, positions: List<Desert> }

fn new_game(level: Level) -> Game { Game { level, positions: [level.start()] } }
fn Game.count(self) -> Int { @positions.size - 1 }
fn Game.position(self) -> Desert { @positions[@count()] }
fn Game.is_unfinished(self) -> Bool { @count() > 0 and not @position().is_won() }

// A tab, with every game that Undo and Redo can reach in it.
data Model { tab: BrowserTab, games: List<Game>, at: Int = 0 }

fn Model.game(self) -> Game { @games[@at] }
fn Model.player(self) -> Player { Player { tab: @tab, level: @game().level } }

fn Model.go_to(edit self, game: Game) {
  @games.truncate(@at + 1)
  @games.push(game)
  @at += 1
}

fn Model.make(edit self, move: Move) {
  game = @game()
  next = game.position().after(move) else panic("a move was refused")
  @go_to(Game { ..game, positions: game.positions + [next] })
}

fn Model.restart(edit self) {
  @tab.press("r")
  if @game().count() > 0 { @go_to(new_game(@game().level)) }
}

// Each of the game's moves can be undone, and nothing else.
fn Model.begin(edit self, game: Game) {
  @games = List.filled_by(game.positions.size, count => Game {
    ..game,
    positions: game.positions[..count + 1],
  })

  @at = game.count()
}

// A tab keeps its board if that's in the level. Otherwise the kept game goes on, if it is.
fn Model.enter(edit self, level: Level, kept: Game) {
  if level != @game().level { @begin_in(level, kept) }
}

fn Model.begin_in(edit self, level: Level, kept: Game) {
  @begin(if kept.is_unfinished() and kept.level == level { kept } else { new_game(level) })
}

// The moves that have a place on the board, whether or not they're allowed.
fn offered(position: Desert) -> List<Move> {
  position.snake.moves().filter(move => {
    choices.targets(position, choices.pins_of(move)[0]).any(target => target.choice == :make(move))
  })
}

fn Model.try_move(edit self, number: Int, is_allowed: Bool) {
  (player, position) = (@player(), @game().position())
  moves = offered(position).filter(move => (position.after(move) is not none) == is_allowed)
  if moves.is_empty() or position.is_won() { return }
  move = moves[number % moves.size]
  player.hold(position, move)
  expect player.advice() == words.about_forecast(position.snake, forecast.of(position, move))
  @tab.pointer_up()
  if is_allowed { @make(move) } else { @tab.press("escape") }
}

fn Model.expect_shown(self) {
  (player, game) = (@player(), @game())
  position = game.position()
  expect player.title().ends_with(game.level.name)
  expect @tab.texts(css("#moves, #beetles"))
    == ["{game.count()}", "{position.beetles_home()} of {position.beetle_count()}"]
  expect @tab.is_disabled("Undo") == (@at == 0)
  expect @tab.is_disabled("Redo") == (@at == @games.size - 1)
}

fn Model.expect_snake_in_place(self) {
  (player, segments) = (@player(), @game().position().snake.segments)
  camera = player.camera()
  for i, spot in segments {
    at = camera.to_screen(center_of(spot))
    @tab.point_at(css("canvas"), at.x, at.y)
    expect player.advice() == "Plant segment {i + 1} of {segments.size}."
  }
}

fn expect_as_modeled(steps: [Step], tab_count: Int = 1) {
  var last_numbered = levels[2], changed_last = new_game(levels[2])
  var models = List<Model>(), current = 0
  for _ in 0..tab_count {
    tab = playing.start_level(3, is_still: true).tab
    models.push(Model { tab, games: [changed_last] })
  }

  made = Level.of(samples.solved(five_mover()), "Five")
  browsing.store_tile(models[0].tab, "Five", five_mover(), 5)

  for step in steps {
    edit model = models[current]
    (tab, before) = (copy model.tab, model.game())
    match step {
      :allowed(number) => model.try_move(number, true)
      :refused(number) => model.try_move(number, false)
      :undo => {
        tab.press("z")
        if model.at > 0 { model.at -= 1 }
      }
      :redo => {
        tab.press("y")
        if model.at < model.games.size - 1 { model.at += 1 }
      }
      :restart => model.restart()
      :win => {
        model.restart()
        model.player().follow_route()
        for move in before.level.route { model.make(move) }
        changed_last = model.game()
      }
      :open(number) => {
        chosen = playing.open_level(tab, number).level
        if chosen != before.level { last_numbered = chosen }
        model.enter(chosen, changed_last)
      }
      :open_dune => model.enter(playing.open_dune(tab, "2027-03-01").level, changed_last)
      :open_tile => model.enter(editing.play(tab, "Five", five_mover()).level, changed_last)
      :open_link => {
        tab.visit(browsing.link_to("Five", five_mover()))
        wait_for_search()
        if before.position().is_won() { model.begin_in(made, changed_last) }
        model.enter(made, changed_last)
      }
      :reload | :reload_and_cancel => {
        tab.reload()
        var comes_back = changed_last.is_unfinished()
        if comes_back and changed_last.level == made and step == :reload_and_cancel {
          tab.click("Cancel")
          comes_back = false
        }

        wait_for_search()
        model.begin(if comes_back { copy changed_last } else { new_game(last_numbered) })
        model.expect_shown()
        model.expect_snake_in_place()
      }
      :switch_tab => current = (current + 1) % tab_count
    }

    if step is not :reload | :reload_and_cancel and model.game() != before {
      changed_last = model.game()
    }

    for other in models { other.expect_shown() }
  }
}

test "a move drops what could be redone, but a refused move and an idle Restart don't" {
  set_time_limit(120s)
  expect_as_modeled([
    :allowed(7), :allowed(0), :undo, :refused(0), :redo, :undo, :undo, :restart, :redo, :allowed(3),
    :redo, :restart, :allowed(1), :undo, :undo, :allowed(2),
  ])
}

// Generated parameters would mean 200 runs in Chromium, which take six minutes.
test "the count, the preview, Undo and Redo follow random steps" {
  set_time_limit(120s)
  var rng = random.new(each(1, 2, 3))
  var steps = List<Step>()
  for _ in 0..4 {
    steps.extend([
      :allowed(rng.below(99)), :allowed(rng.below(99)), :refused(rng.below(99)), :undo, :redo,
    ])
  }

  steps.push(:restart)
  rng.shuffle(edit steps)
  expect_as_modeled(steps)
}

test "a reload brings back just the moves that stand, and never a won game" {
  set_time_limit(120s)
  expect_as_modeled([
    :allowed(7), :allowed(0), :allowed(5), :undo, :reload, :redo, :undo, :undo, :undo, :redo,
    :reload, :restart, :undo, :reload, :restart, :reload, :undo, :win, :undo, :reload, :win, :undo,
    :redo, :reload, :open_dune, :win, :reload,
  ])
}

test "a tab whose game doesn't change leaves another's to be kept" {
  set_time_limit(120s)
  expect_as_modeled(
    [
      :allowed(7), :switch_tab, :restart, :undo, :redo, :refused(0), :open(3), :reload, :allowed(2),
      :switch_tab, :reload, :switch_tab, :open(5), :switch_tab, :undo, :switch_tab, :reload,
    ],
    tab_count: 2,
  )
}

test "whatever two tabs do, each keeps its board, and a reload gets the game that changed last" {
  set_time_limit(480s)
  var rng = random.new(each(1, 2, 3))
  var steps: List<Step> = [:restart, :win, :open(3), :open(5), :open_dune, :refused(0), :redo]
  for _ in 0..5 {
    steps.extend([:allowed(rng.below(99)), :allowed(rng.below(99)), :undo, :switch_tab, :reload])
  }

  rng.shuffle(edit steps)
  expect_as_modeled(steps, tab_count: 2)
}

test "a tab that's in the kept game's level keeps its own board, unless a link finds that won" {
  set_time_limit(240s)
  expect_as_modeled(
    [
      :open(3), :allowed(7), :switch_tab, :open(3), :reload, :open_link, :switch_tab, :open_tile,
      :allowed(0), :switch_tab, :open_tile, :open_link, :win, :switch_tab, :allowed(0), :switch_tab,
      :open_tile, :open_link,
    ],
    tab_count: 2,
  )
}

// Each round makes a move, leaves that game off the screen, and opens a level: mostly the same one.
test "however a game was left, every way into its level goes on with it, and any other drops it" {
  set_time_limit(480s)
  var rng = random.new(each(1, 2))
  var ways: List<List<Step>> = [[:open(5)], [:open_dune], [:open_tile], [:open_link]]
  ways.extend([[:open_tile, :open_link], [:open_tile, :open_link]])
  rng.shuffle(edit ways)
  var steps = List<Step>()
  for round, same in ways {
    steps.extend([same[rng.below(same.size)], :allowed(rng.below(99))])
    steps.push(if same.size == 2 { :reload_and_cancel } else { :switch_tab })
    back = if rng.chance(0.8) { same } else { ways[(round + 1) % ways.size] }
    steps.push(back[rng.below(back.size)])
    if rng.chance(0.5) { steps.push(:undo) }
  }

  expect_as_modeled(steps + [:reload], tab_count: 2)
}

// A thousand presses of Undo would take minutes in Chromium.
test "Undo reaches the start of a game that came back, even after more than a thousand moves" {
  saved = SavedGame { level: "The Whole Length", moves: List.filled(1002, Move.flip(0, 7)) }
  game = saved.resume() else panic("the game was dropped")
  var steps = history_of(game.earlier), current = copy game.attempt
  for count in reverse 0..1002 {
    expect steps.undo(edit current) and current.move_count() == count
  }

  expect not steps.can_undo()
}
