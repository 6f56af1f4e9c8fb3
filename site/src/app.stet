// The page: a bar with the score, the board, and a bar with advice and tools.
import icons { Icon }
import router
import widgets/dialog
import widgets/shortcuts
import ./advice { Advice }
import ./board { Board }
import ./commands { Command, as_latin, commands, habits }
import ./double_press
import ./game
import ./help { Help }
import ./hints
import ./level_list { LevelList }
import ./making/draft
import ./making/easel
import ./making/editor
import ./making/opener { Checking }
import ./making/shelf
import ./making/workshop { Workshop }
import ./notice { Notice }
import ./progress
import ./tool { Tool }
import ./victory { Victory }

// Nothing else on the page can write to what's saved, and so go around the rule about best scores.
claim never uses Storage.set except [
  progress.record_win,
  progress.record_visit,
  progress.record_game,
  progress.toggle_sound,
  progress.mend,
  draft.keep,
  shelf.write,
]

// A link that stayed in the address would open again at a reload, and drop any later game.
tested claim router.fragment().is_empty() or opener.is_checking

type Overlay = levels(just_saved: Text?) | help

var overlay: Overlay? = none
var listener = shortcuts.Listener()

// This comes first, so that a link finds the page as it would have opened without one.
task resume_made_level {
  if progress.unfinished_game() is some(saved) { opener.open(:unfinished(saved)) }
}

task follow_link {
  restart on router.fragment()

  if router.fragment().is_empty() { return }
  @overlay = none
  opener.open(:link(router.fragment()))
}

// This comes after follow_link, which has by then begun any check.
task forget_link {
  run while not router.fragment().is_empty() and not opener.is_checking

  // An Href can't begin with two slashes or hold a backslash, though the page's address can.
  var address: Str = router.url.cut('#').0
  while address.starts_with("//") { address = address[1..] }
  router.replace(Href.on_this_site(address.replace(`\`, "%5C")) else panic("it's on another site"))
}

fn press_key(event: KeyEvent) {
  double_press.hear_key(event)
  if event.key.starts_with("Arrow") { double_press.forget() }
  if opener.is_checking {
    if event.key == "Escape" { opener.cancel() }
  } else if editor.is_open {
    if @listener.press(as_latin(event), workshop.commands) is some(command) {
      run_in_editor(command)
    }
  } else if @listener.press(as_latin(event), commands + habits) is some(command) {
    run(command)
  }
}

fn run_in_editor(command: workshop.Command) {
  match command {
    :step(way) => easel.step(way)
    :drop_picks => editor.drop_picks()
    :undo => editor.step_back()
    :redo => editor.step_forward()
    :help => @overlay = :help
  }
}

fn run(command: Command) {
  match command {
    :next | :previous => aim_along(command == :next)
    :next_of_all | :previous_of_all => aim_along(command == :next_of_all, with_refused: true)
    :unplant => game.choose(:unplant)
    :undo => game.step_back()
    :redo => game.step_forward()
    :restart => game.start_over()
    :hint => hints.ask()
    :levels => @overlay = :levels(none)
    :help => @overlay = :help
    :sound => progress.toggle_sound()
  }
}

fn aim_along(is_forward: Bool, with_refused: Bool = false) {
  // The board takes the focus, so that Enter picks there and doesn't press a button.
  if not game.is_won { Window.focus("board") }
  game.aim_along(is_forward, with_refused)
}

view Page() {
  <main
    class="dark"
    class.making={editor.is_open}
    on.keydown={press_key(event)}
    on.mount={double_press.watch_clicks()}
  >
    if opener.is_checking {
      <Checking/>
    } else if editor.is_open {
      <Workshop on.help={run(:help)} on.save={@overlay = :levels(value)}/>
    } else {
      <Game/>
    }
    if @overlay is some(:levels(just_saved)) {
      <LevelList just_saved={just_saved} on.close={@overlay = none}/>
    }
    if @overlay == :help { <Help on.close={@overlay = none}/> }
    <dialog.ConfirmDialog/>
  </main>
}

view Game() {
  task show_loss {
    run while progress.telling_of_loss == :unseen and @overlay is none

    progress.note_loss_seen()
  }

  <header>
    <Title/>
    <Tally/>
    <Menu/>
  </header>
  <div class="stage">
    <Board/>
    if progress.telling_of_loss != :silent {
      <p role="alert" class="loss">"Some saved scores couldn't be read."</p>
    }
    <Notice/>
    if game.shown_desert.is_won() { <Victory on.browse={run(:levels)}/> }
  </div>
  <footer>
    <Advice/>
    <Tools/>
  </footer>
}

view Title() {
  <hgroup>
    <h1>"Sidewinder Steps"</h1>
    <h2>
      if game.level_number is some(number) { "{number}. " }
      <bdi>{shelf.name_of(game.level)}</bdi>
    </h2>
  </hgroup>
}

view Tally() {
  live beetles = game.desert.beetle_count()

  <dl class="tally">
    <div><dt>"Moves"</dt><dd id="moves">{game.attempt.move_count()}</dd></div>
    <div><dt>"Par"</dt><dd id="par">{game.level.par()}</dd></div>
    if @beetles > 0 {
      <div>
        <dt>"Beetles home"</dt>
        <dd id="beetles">"{game.shown_desert.beetles_home()} of {@beetles}"</dd>
      </div>
    }
  </dl>
}

view Menu() {
  <div class="tools">
    <Tool label="Levels" icon={icons.map} on.click={run(:levels)}/>
    <Tool label="Help" icon={icons.circle_question_mark} on.click={run(:help)}/>
    <button aria-label="Sound" aria-pressed={not progress.is_muted} on.click={run(:sound)}>
      <Icon name={if progress.is_muted { icons.volume_x } else { icons.volume_2 }}/>
    </button>
  </div>
}

view Tools() {
  <double_press.GuardedGroup class="tools">
    <Tool label="Hint" icon={icons.lightbulb} on.click={run(:hint)} disabled={game.is_won}/>
    <Tool label="Undo" icon={icons.undo_2} on.click={run(:undo)} disabled={not game.can_undo}/>
    <Tool label="Redo" icon={icons.redo_2} on.click={run(:redo)} disabled={not game.can_redo}/>
    <Tool
      label="Restart"
      icon={icons.rotate_ccw}
      on.click={run(:restart)}
      disabled={game.attempt.move_count() == 0}
    />
  </double_press.GuardedGroup>
}
