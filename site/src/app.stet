// The page: which screen it shows, which dialog is over that, and who hears a key.
import router
import widgets/dialog
import widgets/shortcuts
import ./double_press
import ./game_screen { GameScreen }
import ./game_storage
import ./help { Help }
import ./keyboard { as_latin }
import ./level_list { LevelList }
import ./making/draft
import ./making/editor
import ./making/shelf
import ./making/workshop { Workshop }
import ./opener { Checking }
import ./overlay
import ./progress

// Nothing else on the page can write to what's saved, and so go around the rule about best scores.
claim never uses Storage.set except [
  progress.record_win,
  progress.record_visit,
  progress.toggle_sound,
  progress.mend,
  game_storage.record_game,
  draft.keep,
  shelf.write,
]

// A link that stayed in the address would open again at a reload, and drop any later game.
tested claim router.fragment().is_empty() or opener.is_checking

var listener = shortcuts.Listener()

fn press_key(event: KeyEvent) {
  double_press.hear_key(event)
  if event.key.starts_with("Arrow") { double_press.forget() }
  if opener.is_checking {
    if event.key == "Escape" { opener.cancel() }
  } else if editor.is_open {
    if @listener.press(as_latin(event), workshop.commands) is some(command) {
      workshop.run(command)
    }
  } else if @listener.press(as_latin(event), game_screen.commands) is some(command) {
    game_screen.run(command)
  }
}

view Page() {
  <main
    class="dark"
    class.making={editor.is_open}
    on.keydown={press_key(event)}
    on.mount={double_press.watch_clicks()}
  >
    if opener.is_checking {
      <Checking/>
    } else if editor.is_open {
      <Workshop/>
    } else {
      <GameScreen/>
    }
    if overlay.shown is some(:levels(just_saved)) {
      <LevelList just_saved={just_saved} on.close={overlay.close()}/>
    }
    if overlay.shown == :help { <Help on.close={overlay.close()}/> }
    <dialog.ConfirmDialog/>
  </main>
}
