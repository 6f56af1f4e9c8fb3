// The dialog in which to pick a level. None is locked.
import time
import ./daily
import ./game
import ./level { Hour, Level }
import ./levels { levels }
import ./making/your_levels { YourLevels }
import ./opener
import ./panel { Panel }
import ./progress
import ./tile { Tile }

fn today() -> time.Date { time.date(Clock.now() + 1m * Window.utc_offset_minutes()) }

// It opens at the tile whose key is `just_saved`, or else at the level being played.
pub view LevelList(just_saved: Text?, on.close) {
  var dune = daily.level_for(today())

  fn open(level: Level) {
    opener.pick(level)
    on.close()
  }

  <Panel
    title="Levels"
    note="{progress.total_stars} of {levels.size * 3} stars"
    on.close={on.close()}
  >
    for hour in Hour.all {
      <h3>{hour.title}</h3>
      <div class="tiles {hour.name}">
        for index, level in levels key index {
          if level.hour == hour {
            <LevelTile
              can_focus={just_saved is none}
              title="{index + 1}. {level.name}"
              level={level}
              on.pick={open(level)}
            />
          }
        }
      </div>
    }
    <h3>"Something new every day"</h3>
    <div class="tiles {@dune.hour.name}">
      <LevelTile
        can_focus={just_saved is none}
        title="Today's dune"
        level={@dune}
        on.pick={open(@dune)}
      />
    </div>
    <YourLevels focus_key={just_saved else game.level.key()} on.close={on.close()}/>
  </Panel>
}

view LevelTile(title: Str, level: Level, can_focus: Bool, on.pick) {
  <Tile
    title={title}
    start={level.start()}
    best_key={level.key()}
    par={level.par()}
    has_focus={can_focus and game.is_in(level.key())}
    on.pick={on.pick()}
  />
}
