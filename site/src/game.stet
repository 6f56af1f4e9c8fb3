// The puzzle that's being played, and the move that's being chosen in it.
import ./choices { Choice }
import ./forecast
import ./levels { levels }
import ./snake { Move }
import ./words

pub var level = levels[0]
pub var desert = levels[0].start()
pub var move_count = 0

pub var planted: Int? = none

// The choice that the pointer or the keyboard is on.
pub var aimed: Choice? = none

pub live is_won = @desert.is_won()
pub live targets = if @is_won { [] } else { choices.targets(@desert, @planted) }
pub live preview = if @aimed is some(:make(move)) { some(forecast.of(@desert, move)) } else { none }
pub live advice = advise()

fn advise() -> Text {
  if @preview is some(shown) { return words.about_forecast(@desert.snake, shown) }
  if @planted is some(segment) { return words.about_planted(@desert.snake, segment) }
  words.about_goal(@desert) else @level.tip
}

pub fn aim(choice: Choice?) { @aimed = choice }

pub fn choose(choice: Choice) {
  match choice {
    :plant(segment) => plant(segment)
    :unplant => plant(none)
    :make(move) => make(move)
  }
}

fn plant(segment: Int?) {
  @planted = segment
  @aimed = none
}

// A move that's refused stays aimed, so that its reason stays on show.
fn make(move: Move) {
  @desert = @desert.after(move) else return
  @move_count += 1
  plant(none)
}
