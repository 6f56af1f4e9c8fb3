// The card that appears when a level is won.
import ./double_press
import ./game
import ./level { spare_moves }
import ./opener
import ./stars { Stars }

pub view Victory(on.browse) {
  live moves = game.attempt.move_count()
  live par = game.level.par()
  live stars = game.level.stars_for(@moves)

  // The Space that made the winning move may still be down when a button here takes the focus.
  <section
    class="victory"
    aria-label="Level won"
    on.keydown={if event.repeat and event.key == " " { event.prevent_default() }}
  >
    <Stars count={@stars}/>
    <div>
      <h2>"Shade in {@moves.with_noun("move", "moves")}"</h2>
      <p>
        match @stars {
          3 => "It can't be done in fewer."
          2 => "Do it in {@par} for three stars."
          else => "Do it in {@par + spare_moves} for two stars, or {@par} for three."
        }
      </p>
    </div>
    <double_press.GuardedGroup class="row">
      <button on.click={game.start_over()}>"Play again"</button>
      if game.next_level is some(next) {
        <button class="primary" autofocus on.click={opener.pick(next)}>"Next level"</button>
      } else {
        <button class="primary" autofocus on.click={on.browse()}>"See all levels"</button>
      }
    </double_press.GuardedGroup>
  </section>
}
