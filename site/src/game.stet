// The puzzle that's being played, and the move that's being chosen in it.
import extra/undo
import ./attempt { Attempt }
import ./choices { Choice }
import ./flight { Flight, ends_at, lands_at, settles_at }
import ./forecast
import ./game_storage
import ./level { Level }
import ./levels { levels }
import ./notice
import ./progress
import ./saved_game
import ./snake { Move }
import ./sound

const undo_steps = 1000

// What's saved is read just once, so that no other tab's play can change this one's board.
var opening = game_storage.last_game()

pub var level = @opening.level
pub live level_number = levels.find(@level).map(index => index + 1)
pub live next_level = if @level_number is some(number) { levels.get(number) } else { none }

pub var attempt = @opening.attempt
pub live desert = @attempt.desert

var history = history_of(@opening.earlier)
pub live can_undo = @history.can_undo()
pub live can_redo = @history.can_redo()

// A move takes effect at once. Its flight only changes what's shown, so it can be cut short.
pub var flight: Flight? = none
pub live shown_desert = @flight?.before else @desert
live is_airborne = @flight is some(flying) and not flying.has_landed()

pub var planted: Int? = none

// The choice that the pointer or the keyboard is on.
pub var aimed: Choice? = none

pub live is_won = @desert.is_won()
pub live targets = if @is_won or @is_airborne { [] } else { choices.targets(@desert, @planted) }
pub live preview = if @aimed is some(:make(move)) { some(forecast.of(@desert, move)) } else { none }

// However long the game that came back, Undo reaches its start.
fn history_of(earlier: [Attempt]) -> undo.History<Attempt> {
  var steps = undo.History<Attempt>.new(max_steps: earlier.size + undo_steps)
  for before in earlier { steps.record(before) }
  steps
}

// Levels are told apart by their keys, so a made level is the same one under any name.
pub fn is_in(level_key: Str) -> Bool { level_key == @level.key() }

pub fn aim(choice: Choice?) { @aimed = choice }

pub fn aim_along(is_forward: Bool, with_refused: Bool) {
  current = if @aimed is none and @planted is not none { some(Choice.unplant) } else { @aimed }
  @aimed = choices.neighbor_of(current, @targets, @desert, is_forward, with_refused: with_refused)
}

pub fn choose_aimed() {
  if @aimed is some(choice) { choose(choice) }
}

pub fn choose(choice: Choice) {
  if choice != :unplant { notice.clear_for_play() }
  match choice {
    :plant(segment) => {
      plant(segment)
      sound.plant()
    }
    :unplant => plant(none)
    :make(move) => make(move)
  }
}

fn plant(segment: Int?) {
  @planted = segment
  @aimed = none
}

// A move that's refused stays aimed, so that its reason stays on show.
fn make(move: Move) {
  next = @attempt.after(move) else return sound.refuse()
  fly(Flight { before: @desert, move, after: next.desert })
  @history.record(@attempt)
  @attempt = next
  plant(none)
  game_storage.record_game(@level, next)
  if next.desert.is_won() { progress.record_win(@level, next) }
}

pub fn open(chosen: Level) {
  notice.clear_for_play()
  put_on_board(game_storage.turn_to(chosen))
  if @level_number is not none { progress.record_visit(@level) }
}

// This saves nothing, so a game in a made level can come back by it after its check.
pub fn put_on_board(game: saved_game.Game) {
  claim never uses Storage.set

  @level = game.level
  @attempt = game.attempt
  @history = history_of(game.earlier)
  settle()
}

pub fn step_back() {
  if @history.undo(edit @attempt) { arrive() }
}

pub fn step_forward() {
  if @history.redo(edit @attempt) { arrive() }
}

// Starting over is a step like any other, so it can be undone.
pub fn start_over() {
  if @attempt.move_count() == 0 { return settle() }
  @history.record(@attempt)
  @attempt = Attempt(@level.start())
  arrive()
}

// Follows any change to this game that isn't a move.
fn arrive() {
  settle()
  game_storage.record_game(@level, @attempt)
}

// Drops whatever was under way in the position that has just been left.
fn settle() {
  fly.stop()
  @flight = none
  plant(none)
}

pub fn prefers_stillness() -> Bool { Window.matches_media("(prefers-reduced-motion: reduce)") }

action fly(start: Flight) {
  restart if running

  @flight = start
  sound.lift()
  began = Clock.monotonic()
  await fly_until(lands_at, began)
  sound.land()
  await fly_until(settles_at, began)
  sound.arrive(start.before.beetles_home(), start.after.beetles_home())
  if start.after.is_won() { sound.win() }
  await fly_until(ends_at, began)
  @flight = none
}

fn fly_until(seconds: F64, began: MonotonicTime) {
  if prefers_stillness() { return }
  while @flight is some(flying) and flying.seconds < seconds {
    _ = await Window.next_frame()
    if edit @flight is some(now) { now.seconds = F64((Clock.monotonic() - began).ms()) / 1000.0 }
  }
}
