// The ways into a made level. Each finds the level's par again first, which may take a while.
import ../game
import ../level { Level }
import ../notice
import ../progress
import ../saved_game { SavedGame }
import ./design { Design }
import ./entry { Entry }
import ./searches
import ./shelf

pub type Source = tile(Entry) | unfinished(SavedGame)

type Check = sound(Level) | unsound | not_run

var is_searching = false
pub live is_checking = open.running and @is_searching

pub action open(source: Source) {
  queue if running

  match source {
    :tile(entry) => await open_tile(entry)
    :unfinished(saved) => await resume(saved)
  }
}

task resume_at_start {
  if progress.unfinished_game() is some(saved) { open(:unfinished(saved)) }
}

pub fn cancel() { open.stop() }

fn check(design: Design) -> Check {
  @is_searching = true
  finding = await searches.find(design.layout)
  @is_searching = false
  match finding {
    some(:par(solved)) => :sound(Level.of(solved, design.name))
    some(_) => :unsound
    none => {
      notice.show(searches.failure)
      :not_run
    }
  }
}

fn open_tile(entry: Entry) {
  match await check(entry.design) {
    :sound(level) if level.par() == entry.par => game.open(level)
    :not_run => {}
    else => {
      shelf.remove(entry.design.layout)
      notice.show("That level was damaged, and has been removed.")
    }
  }
}

fn resume(saved: SavedGame) {
  design = Design.from_link(saved.link else return) else return
  if await check(design) is :sound(level) and saved.resume_in(level) is some(resumed) {
    game.resume(resumed)
  }
}

pub view Checking() {
  <section class="checking">
    <p role="status">"Checking the level…"</p>
    <button autofocus on.click={cancel()}>"Cancel"</button>
  </section>
}
