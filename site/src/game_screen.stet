// The game's screen and its keys: a bar with the score, the board, and a bar with advice and tools.
import icons { Icon }
import widgets/shortcuts
import ./advice { Advice }
import ./board { Board }
import ./double_press
import ./game
import ./hints
import ./making/shelf
import ./notice { Notices }
import ./overlay
import ./progress
import ./tool { Tool }
import ./victory { Victory }

pub type Command =
  | next
  | previous
  | next_of_all
  | previous_of_all
  | unplant
  | undo
  | redo
  | restart
  | hint
  | levels
  | help
  | sound

pub const commands = listed_commands + habits

pub const listed_commands: List<shortcuts.Command<Command>> = [
  shortcuts.Command { id: :next, label: "Next choice", keys: "right" },
  shortcuts.Command { id: :previous, label: "Previous choice", keys: "left" },
  shortcuts.Command { id: :next_of_all, label: "Next, even if it's refused", keys: "shift+right" },
  shortcuts.Command {
    id: :previous_of_all,
    label: "Previous, even if it's refused",
    keys: "shift+left",
  },
  shortcuts.Command { id: :unplant, label: "Let go", keys: "escape" },
  shortcuts.Command { id: :undo, label: "Undo", keys: "z" },
  shortcuts.Command { id: :redo, label: "Redo", keys: "y" },
  shortcuts.Command { id: :restart, label: "Restart", keys: "r" },
  shortcuts.Command { id: :hint, label: "Hint", keys: "h" },
  shortcuts.Command { id: :levels, label: "Levels", keys: "l" },
  shortcuts.Command { id: :sound, label: "Sound on or off", keys: "m" },
  shortcuts.Command { id: :help, label: "Help", keys: "?" },
]

// Keys that people try out of habit, which the help doesn't need to list.
const habits: List<shortcuts.Command<Command>> = [
  shortcuts.Command { id: :next, label: "Next choice", keys: "down" },
  shortcuts.Command { id: :previous, label: "Previous choice", keys: "up" },
  shortcuts.Command { id: :undo, label: "Undo", keys: "mod+z" },
  shortcuts.Command { id: :redo, label: "Redo", keys: "mod+shift+z" },
]

pub fn run(command: Command) {
  match command {
    :next | :previous => aim_along(command == :next)
    :next_of_all | :previous_of_all => aim_along(command == :next_of_all, with_refused: true)
    :unplant => game.choose(:unplant)
    :undo => game.step_back()
    :redo => game.step_forward()
    :restart => game.start_over()
    :hint => hints.ask()
    :levels => overlay.show(:levels(none))
    :help => overlay.show(:help)
    :sound => progress.toggle_sound()
  }
}

fn aim_along(is_forward: Bool, with_refused: Bool = false) {
  // The board takes the focus, so that Enter picks there and doesn't press a button.
  if not game.is_won { Window.focus("board") }
  game.aim_along(is_forward, with_refused)
}

pub view GameScreen() {
  <header>
    <Title/>
    <Tally/>
    <Menu/>
  </header>
  <div class="stage">
    <Board/>
    <Notices/>
    if game.shown_desert.is_won() { <Victory on.browse={run(:levels)}/> }
  </div>
  <footer>
    <Advice/>
    <Tools/>
  </footer>
}

view Title() {
  <hgroup>
    <h1>"Sidewinder Steps"</h1>
    <h2>
      if game.level_number is some(number) { "{number}. " }
      <bdi>{shelf.name_of(game.level)}</bdi>
    </h2>
  </hgroup>
}

view Tally() {
  live beetles = game.desert.beetle_count()

  <dl class="tally">
    <div><dt>"Moves"</dt><dd id="moves">{game.attempt.move_count()}</dd></div>
    <div><dt>"Par"</dt><dd id="par">{game.level.par()}</dd></div>
    if @beetles > 0 {
      <div>
        <dt>"Beetles home"</dt>
        <dd id="beetles">"{game.shown_desert.beetles_home()} of {@beetles}"</dd>
      </div>
    }
  </dl>
}

view Menu() {
  <div class="tools">
    <Tool label="Levels" icon={icons.map} on.click={run(:levels)}/>
    <Tool label="Help" icon={icons.circle_question_mark} on.click={run(:help)}/>
    <button aria-label="Sound" aria-pressed={not progress.is_muted} on.click={run(:sound)}>
      <Icon name={if progress.is_muted { icons.volume_x } else { icons.volume_2 }}/>
    </button>
  </div>
}

view Tools() {
  <double_press.GuardedGroup class="tools">
    <Tool label="Hint" icon={icons.lightbulb} on.click={run(:hint)} disabled={game.is_won}/>
    <Tool label="Undo" icon={icons.undo_2} on.click={run(:undo)} disabled={not game.can_undo}/>
    <Tool label="Redo" icon={icons.redo_2} on.click={run(:redo)} disabled={not game.can_redo}/>
    <Tool
      label="Restart"
      icon={icons.rotate_ccw}
      on.click={run(:restart)}
      disabled={game.attempt.move_count() == 0}
    />
  </double_press.GuardedGroup>
}
