// The dialog in which to pick a level. None is locked.
import icons { Icon }
import time
import ./daily
import ./game
import ./level { Hour, Level }
import ./levels { levels }
import ./making/editor
import ./panel { Panel }
import ./progress
import ./stars { Stars }
import ./thumbnail { Thumbnail }

fn today() -> time.Date { time.date(Clock.now() + 1m * Window.utc_offset_minutes()) }

pub view LevelList(on.close) {
  var dune = daily.level_for(today())

  fn open(level: Level) {
    if level != game.level { game.open(level) }
    on.close()
  }

  fn make() {
    editor.open(game.level)
    on.close()
  }

  <Panel
    title="Levels"
    note="{progress.total_stars} of {levels.size * 3} stars"
    on.close={on.close()}
  >
    for hour in Hour.all {
      <h3>{hour.title}</h3>
      <div class="tiles {hour.name}">
        for index, level in levels key index {
          if level.hour == hour {
            <Tile title="{index + 1}. {level.name}" level={level} on.pick={open(level)}/>
          }
        }
      </div>
    }
    <h3>"Something new every day"</h3>
    <div class="tiles {@dune.hour.name}">
      <Tile title="Today's dune" level={@dune} on.pick={open(@dune)}/>
    </div>
    <h3>"Your levels"</h3>
    <button on.click={make()}><Icon name={icons.plus}/>"Make a level"</button>
  </Panel>
}

view Tile(title: Str, level: Level, on.pick) {
  live is_current = level.name == game.level.name

  <button
    class="plain tile"
    aria-current={@is_current}
    autofocus={@is_current}
    on.click={on.pick()}
  >
    <Thumbnail desert={level.start()}/>
    <b>{title}</b>
    <Stars count={progress.stars_in(level)}/>
    <small>
      if progress.best_in(level) is some(best) {
        "Best {best}, par {level.par()}"
      } else {
        "Par {level.par()}"
      }
    </small>
  </button>
}
