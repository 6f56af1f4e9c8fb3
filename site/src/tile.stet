// A level's button in Levels.
import ./desert { Desert }
import ./double_press
import ./game
import ./level { stars_against }
import ./progress
import ./stars { Stars }
import ./thumbnail { Thumbnail }

pub view Tile(title: Str, start: Desert, best_key: Str, par: Int, has_focus: Bool, on.pick) {
  live best = progress.best_under(best_key)

  <double_press.GuardedButton
    class="plain tile"
    aria-current={game.is_in(best_key)}
    autofocus={has_focus}
    on.click={on.pick()}
  >
    <Thumbnail desert={start}/>
    <b><bdi>{title}</bdi></b>
    <Stars count={@best.map(moves => stars_against(par, moves)) else 0}/>
    <small>
      if @best is some(best) { "Best {best}, par {par}" } else { "Par {par}" }
    </small>
  </double_press.GuardedButton>
}
