// The ways into a level: a tile, Next level, a link, and a saved game that's in a made level. A
// made level's par is found again first, which may take a while. Any other saved game needs no
// check, so game.stet begins with it.
import router
import ./game
import ./game_storage
import ./level { Level }
import ./making/design { Design }
import ./making/editor
import ./making/entry { Entry }
import ./making/layout { Layout }
import ./making/par { Solved }
import ./making/searches
import ./making/shelf
import ./notice
import ./overlay
import ./saved_game { SavedGame }

type Source = tile(Entry) | saved_game(SavedGame) | link(Text)

type Check = sound(Solved) | unsound | not_run

// What was after the address's "#" when that was last followed, or none as the visit begins.
var followed: Text? = none

var is_searching = false
pub live is_checking = open_made.running and @is_searching

// For a numbered level or a dune.
pub fn pick(level: Level) {
  if not keeps_board(level.key()) { game.open(level) }
}

pub fn pick_made(entry: Entry) {
  if not keeps_board(entry.key()) { open_made(:tile(entry)) }
}

pub fn cancel() { open_made.stop() }

// A tab that's already playing a level keeps its own board. That includes a win, if the player only
// picks its tile to leave Levels. But whoever opens a link wants to play, and a won game has no
// moves left.
fn keeps_board(key: Str, is_by_link: Bool = false) -> Bool {
  game.is_in(key) and not (is_by_link and game.is_won)
}

task follow_address {
  restart on router.fragment()

  // The saved game comes first, so that a link finds the page as it would have opened without one.
  if @followed is none and game_storage.unfinished_game() is some(saved) {
    open_made(:saved_game(saved))
  }

  @followed = router.fragment()
  if router.fragment().is_empty() { return }
  overlay.close()
  open_made(:link(router.fragment()))
}

task take_link_out_of_address {
  run while not router.fragment().is_empty() and @followed == router.fragment() and not @is_checking

  // An Href can't begin with two slashes or hold a backslash, though the page's address can.
  var address: Str = router.url.cut('#').0
  while address.starts_with("//") { address = address[1..] }
  router.replace(Href.on_this_site(address.replace(`\`, "%5C")) else panic("it's on another site"))
}

action open_made(source: Source) {
  queue if running

  match source {
    :tile(entry) => await open_tile(entry)
    :saved_game(saved) => await open_saved_game(saved)
    :link(text) => await open_link(text)
  }
}

fn check(layout: Layout) -> Check {
  @is_searching = true
  finding = await searches.find(layout)
  @is_searching = false
  match finding {
    some(:par(solved)) => :sound(solved)
    some(_) => :unsound
    none => {
      notice.show(:no_search)
      :not_run
    }
  }
}

fn open_tile(entry: Entry) {
  match await check(entry.design.layout) {
    :sound(solved) if solved.route.size == entry.par =>
      game.open(Level.of(solved, entry.design.name))
    :not_run => {}
    else => {
      shelf.remove(entry.design.layout)
      notice.show(:damaged_level)
    }
  }
}

fn open_saved_game(saved: SavedGame) {
  design = Design.from_link(saved.link else return) else return
  :sound(solved) = await check(design.layout) else return
  if saved.resume_in(Level.of(solved, design.name)) is some(resumed) { game.put_on_board(resumed) }
}

fn open_link(text: Str) {
  design = Design.from_link(text) else return notice.show(:not_a_level)
  match await check(design.layout) {
    :sound(solved) => await accept_link(solved, design.name)
    :unsound => notice.show(:not_a_level)
    :not_run => {}
  }
}

fn accept_link(solved: Solved, sent_name: Str) {
  is_saved = shelf.receive(solved, sent_name)
  level = Level.of(solved, shelf.name_on_tile(solved.layout) else sent_name)
  if await editor.ask_to_leave() and not keeps_board(level.key(), is_by_link: true) {
    game.open(level)
  }

  if not is_saved { notice.show(:no_room) }
}

pub view Checking() {
  <section class="checking">
    <p role="status">"Checking the level…"</p>
    <button autofocus on.click={cancel()}>"Cancel"</button>
  </section>
}
