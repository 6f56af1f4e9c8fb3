// The page: a bar with the score, the board, and a bar with advice and tools.
import icons { Icon }
import widgets/shortcuts
import ./advice { Advice }
import ./board { Board }
import ./commands { Command, as_latin, commands, habits }
import ./game
import ./help { Help }
import ./hints
import ./level_list { LevelList }
import ./progress
import ./victory { Victory }

// Nothing else on the page can write to what's saved, and so go around the rule about best scores.
claim never uses Storage.set except [
  progress.record_win,
  progress.record_visit,
  progress.record_game,
  progress.toggle_sound,
  progress.mend,
]

type Overlay = levels | help

var overlay: Overlay? = none
var listener = shortcuts.Listener()

fn press_key(event: KeyEvent) {
  if @listener.press(as_latin(event), commands + habits) is some(command) { run(command) }
}

fn run(command: Command) {
  match command {
    :next | :previous => aim_along(command == :next)
    :next_of_all | :previous_of_all => aim_along(command == :next_of_all, with_refused: true)
    :unplant => game.choose(:unplant)
    :undo => game.step_back()
    :redo => game.step_forward()
    :restart => game.start_over()
    :hint => hints.ask()
    :levels => @overlay = :levels
    :help => @overlay = :help
    :sound => progress.toggle_sound()
  }
}

fn aim_along(is_forward: Bool, with_refused: Bool = false) {
  // The board takes the focus, so that Enter picks there and doesn't press a button.
  if not game.is_won { Window.focus("board") }
  game.aim_along(is_forward, with_refused)
}

view Page() {
  <main class="dark" on.keydown={press_key(event)}>
    <header>
      <Title/>
      <Tally/>
      <Menu/>
    </header>
    <div class="stage">
      <Board/>
      if progress.is_telling_of_loss {
        <p role="alert" class="loss">"Some saved scores couldn't be read."</p>
      }
      if game.shown_desert.is_won() { <Victory on.browse={run(:levels)}/> }
    </div>
    <footer>
      <Advice/>
      <Tools/>
    </footer>
    if @overlay == :levels { <LevelList on.close={@overlay = none}/> }
    if @overlay == :help { <Help on.close={@overlay = none}/> }
  </main>
}

view Title() {
  <hgroup>
    <h1>"Sidewinder Steps"</h1>
    <h2>
      if game.level_number is some(number) { "{number}. " }
      {game.level.name}
    </h2>
  </hgroup>
}

view Tally() {
  live beetles = game.desert.beetle_count()

  <dl class="tally">
    <div><dt>"Moves"</dt><dd id="moves">{game.attempt.move_count()}</dd></div>
    <div><dt>"Par"</dt><dd id="par">{game.level.par()}</dd></div>
    if @beetles > 0 {
      <div>
        <dt>"Beetles home"</dt>
        <dd id="beetles">"{game.shown_desert.beetles_home()} of {@beetles}"</dd>
      </div>
    }
  </dl>
}

view Menu() {
  <div class="tools">
    <Tool label="Levels" icon={icons.map} command={:levels}/>
    <Tool label="Help" icon={icons.circle_question_mark} command={:help}/>
    <button aria-label="Sound" aria-pressed={not progress.is_muted} on.click={run(:sound)}>
      <Icon name={if progress.is_muted { icons.volume_x } else { icons.volume_2 }}/>
    </button>
  </div>
}

view Tools() {
  <div class="tools">
    <Tool label="Hint" icon={icons.lightbulb} command={:hint} disabled={game.is_won}/>
    <Tool label="Undo" icon={icons.undo_2} command={:undo} disabled={not game.can_undo}/>
    <Tool label="Redo" icon={icons.redo_2} command={:redo} disabled={not game.can_redo}/>
    <Tool
      label="Restart"
      icon={icons.rotate_ccw}
      command={:restart}
      disabled={game.attempt.move_count() == 0}
    />
  </div>
}

view Tool(label: Str, icon: icons.Drawing, command: Command, ...button) {
  <button aria-label={label} on.click={run(command)} ...>
    <Icon name={icon}/><span>{label}</span>
  </button>
}
