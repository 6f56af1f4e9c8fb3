// The dialog in which to pick a level. None is locked.
import icons { Icon }
import widgets/dialog
import ./game
import ./level { Hour, Level }
import ./levels { levels }
import ./progress
import ./stars { Stars }

pub view LevelList(on.close) {
  fn open(level: Level) {
    if level != game.level { game.open(level) }
    on.close()
  }

  <dialog.Dialog aria-label="Levels" class="level-list" on.close={on.close()}>
    <header>
      <h2>"Levels"</h2>
      <p id="total-stars">"{progress.total_stars} of {levels.size * 3} stars"</p>
      <button class="ghost icon" aria-label="Close" on.click={on.close()}>
        <Icon name={icons.x}/>
      </button>
    </header>
    for hour in Hour.all {
      <h3>{hour.title}</h3>
      <div class="tiles {hour.name}">
        for index, level in levels key index {
          if level.hour == hour {
            <Tile number={index + 1} level={level} on.pick={open(level)}/>
          }
        }
      </div>
    }
  </dialog.Dialog>
}

view Tile(number: Int, level: Level, on.pick) {
  live is_current = level.name == game.level.name

  <button
    class="plain tile"
    aria-current={@is_current}
    autofocus={@is_current}
    on.click={on.pick()}
  >
    <b>"{number}. {level.name}"</b>
    <Stars count={progress.stars_in(level)}/>
    <small>
      if progress.best_in(level) is some(best) {
        "Best {best}, par {level.par()}"
      } else {
        "Par {level.par()}"
      }
    </small>
  </button>
}
