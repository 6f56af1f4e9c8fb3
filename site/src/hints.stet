// Hints, and the guiding in the first two levels.
import ./attempt { Attempt }
import ./choices
import ./desert { Desert }
import ./game
import ./progress
import ./route
import ./snake { Move }
import ./solver { Search }

// The search gives up after a second or two, and lets the page draw between its batches.
const batch_size = 80
const most_batches = 150
const longest_win = 12

const guided_levels = 2

pub type Reply = thinking | suggest(Move) | go_back(moves: Int)

// A reply is kept with the attempt that it's about, so it can never be shown for another.
var answer: (Attempt, Reply)? = none

pub live reply = if @answer is some((attempt, given)) and attempt == game.attempt {
  some(given)
} else {
  none
}

live is_guiding = game.level_number is some(number)
  and number <= guided_levels
  and progress.best_in(game.level) is none

pub live suggestion = match @reply {
  some(:suggest(move)) => some(move)
  else => if @is_guiding { route.next_move(game.level, game.desert) } else { none }
}

// Where to pick next on the way to the suggested move.
pub live beacon = if @suggestion is some(move) { choices.lead_to(move, game.targets) } else { none }

pub action ask() {
  restart if running

  if game.is_won { return }
  attempt = game.attempt
  game.choose(:unplant)
  @answer = (attempt, :thinking)
  found = await best_move(attempt.desert)
  @answer = match found {
    _ if game.attempt != attempt => none
    some(move) => (attempt, :suggest(move))
    none => (attempt, :go_back(route.moves_astray(game.level, attempt)))
  }
}

fn best_move(desert: Desert) -> Move? {
  if route.next_move(game.level, desert) is some(move) { return move }
  var search = Search(desert, longest_win)
  for _ in 0..most_batches {
    if search.is_over() or game.desert != desert { break }
    for _ in 0..batch_size { search.advance() }
    await sleep(1ms)
  }

  (try search.found).first()
}
