import icons { Icon }
import widgets/shortcuts
import ./advice { Advice }
import ./board { Board }
import ./commands { Command, commands }
import ./game
import ./hints
import ./level_list { LevelList }
import ./victory { Victory }

// The board takes the focus, so that Enter picks there and doesn't press a button.
fn aim(is_forward: Bool) {
  if game.is_won { return }
  Window.focus("board")
  game.aim_along(is_forward)
}

view Page() {
  var shows_levels = false
  var listener = shortcuts.Listener()

  fn run(command: Command) {
    match command {
      :next => aim(true)
      :previous => aim(false)
      :unplant => game.choose(:unplant)
      :undo => game.step_back()
      :redo => game.step_forward()
      :restart => game.start_over()
      :hint => hints.ask()
      :levels => @shows_levels = true
    }
  }

  <main
    class="dark"
    on.keydown={if @listener.press(event, commands) is some(command) { run(command) }}
  >
    <header>
      <hgroup>
        <h1>"Sidewinder Steps"</h1>
        <h2>
          if game.level_number is some(number) { "{number}. " }
          {game.level.name}
        </h2>
      </hgroup>
      <Tally/>
      <nav class="tools">
        <button on.click={@shows_levels = true}>
          <Icon name={icons.map}/><span>"Levels"</span>
        </button>
      </nav>
    </header>
    <div class="stage">
      <Board/>
      if game.shown_desert.is_won() { <Victory on.browse={@shows_levels = true}/> }
    </div>
    <footer>
      <Advice/>
      <Tools/>
    </footer>
    if @shows_levels { <LevelList on.close={@shows_levels = false}/> }
  </main>
}

view Tally() {
  <dl class="tally">
    <div><dt>"Moves"</dt><dd id="moves">{game.attempt.move_count()}</dd></div>
    <div><dt>"Par"</dt><dd id="par">{game.level.par()}</dd></div>
    if game.desert.beetle_count() > 0 {
      <div>
        <dt>"Beetles home"</dt>
        <dd id="beetles">"{game.shown_desert.beetles_home()} of {game.desert.beetle_count()}"</dd>
      </div>
    }
  </dl>
}

view Tools() {
  <div class="tools">
    <button disabled={game.is_won} on.click={hints.ask()}>
      <Icon name={icons.lightbulb}/>"Hint"
    </button>
    <button disabled={not game.can_undo} on.click={game.step_back()}>
      <Icon name={icons.undo_2}/>"Undo"
    </button>
    <button disabled={not game.can_redo} on.click={game.step_forward()}>
      <Icon name={icons.redo_2}/>"Redo"
    </button>
    <button disabled={game.attempt.move_count() == 0} on.click={game.start_over()}>
      <Icon name={icons.rotate_ccw}/>"Restart"
    </button>
  </div>
}
