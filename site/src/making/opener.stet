// The ways into a made level. Each finds the level's par again first, which may take a while.
import ../game
import ../level { Level }
import ../notice
import ../saved_game { SavedGame }
import ./design { Design }
import ./editor
import ./entry { Entry }
import ./layout { Layout }
import ./par { Solved }
import ./searches
import ./shelf

pub type Source = tile(Entry) | unfinished(SavedGame) | link(Text)

type Check = sound(Solved) | unsound | not_run

var is_searching = false
pub live is_checking = open.running and @is_searching

pub action open(source: Source) {
  queue if running

  match source {
    :tile(entry) => await open_tile(entry)
    :unfinished(saved) => await resume(saved)
    :link(text) => await open_link(text)
  }
}

pub fn cancel() { open.stop() }

fn check(layout: Layout) -> Check {
  @is_searching = true
  finding = await searches.find(layout)
  @is_searching = false
  match finding {
    some(:par(solved)) => :sound(solved)
    some(_) => :unsound
    none => {
      notice.show(:no_search)
      :not_run
    }
  }
}

fn open_tile(entry: Entry) {
  match await check(entry.design.layout) {
    :sound(solved) if solved.route.size == entry.par =>
      game.open(Level.of(solved, entry.design.name))
    :not_run => {}
    else => {
      shelf.remove(entry.design.layout)
      notice.show(:damaged_level)
    }
  }
}

fn resume(saved: SavedGame) {
  design = Design.from_link(saved.link else return) else return
  :sound(solved) = await check(design.layout) else return
  if saved.resume_in(Level.of(solved, design.name)) is some(resumed) { game.resume(resumed) }
}

fn open_link(text: Str) {
  design = Design.from_link(text) else return notice.show(:not_a_level)
  match await check(design.layout) {
    :sound(solved) => await accept_link(solved, design.name)
    :unsound => notice.show(:not_a_level)
    :not_run => {}
  }
}

fn accept_link(solved: Solved, sent_name: Str) {
  is_saved = shelf.receive(solved, sent_name)
  level = Level.of(solved, shelf.name_of(Level.of(solved, sent_name)))
  if await editor.ask_to_leave() and (level.key() != game.level.key() or game.is_won) {
    game.open(level)
  }

  if not is_saved { notice.show(:no_room) }
}

pub view Checking() {
  <section class="checking">
    <p role="status">"Checking the level…"</p>
    <button autofocus on.click={cancel()}>"Cancel"</button>
  </section>
}
