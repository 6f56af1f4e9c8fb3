// Helpers with which page tests play the game as a person would.
import test_tabs { BrowserTab, css, wait }
import time { Date }
import ./browsing
import ./choices
import ./daily
import ./desert { Desert }
import ./level { Level }
import ./levels { levels }
import ./making/layout { Layout }
import ./point { Point }
import ./pointing { Pointing }
import ./snake { Move }
import ./words

pub data Player { tab: BrowserTab, level: Level }

pub Player is Pointing {
  fn board_tab(self) -> BrowserTab { @tab }
  fn clearing(self) -> Layout {
    Layout.from_sketch(@level.sketch) else panic("it has no layout")
  }
}

pub fn start(is_still: Bool = false) -> Player {
  tab = browsing.new_tab(is_still: is_still)
  tab.visit("/")
  Player { tab, level: levels[0] }
}

// Opens the page, and goes to the level with this number.
pub fn start_level(number: Int, is_still: Bool = false) -> Player {
  open_level(start(is_still: is_still).tab, number)
}

pub fn open_level(tab: BrowserTab, number: Int) -> Player {
  tab.click("Levels")
  tab.click(css(".tile", showing: "{number}. {levels[number - 1].name}"))
  Player { tab, level: levels[number - 1] }
}

// `today` has to be the page's date, which is 2027-03-01 until a test has waited.
pub fn open_dune(tab: BrowserTab, today: Str) -> Player {
  tab.click("Levels")
  tab.click(css(".tile", showing: "Today's dune"))
  Player { tab, level: daily.level_for(Date.parse(today) else panic("that isn't a date")) }
}

// Leaves the page for this long, and then loads it again.
pub fn come_back(tab: BrowserTab, later: Duration) {
  tab.hide()
  wait(later)
  tab.show()
  tab.reload()
}

// What the Levels dialog says: its total, and then the line on each tile, with the dune's last.
pub fn scores_in(tab: BrowserTab) -> (Text, List<Text>) {
  tab.click("Levels")
  scores = (tab.texts(css("dialog .note")).join(""), tab.texts(css(".tile small")))
  tab.click("Close")
  scores
}

// Picks two spots, and waits for the move to play out.
pub fn Player.move(self, first: (Int, Int), second: (Int, Int)) {
  @pick(first.0, first.1)
  @pick(second.0, second.1)
  wait(1.75s)
}

// Where to pick next on the way to the move.
pub fn Player.lead_to(self, move: Move, desert: Desert, planted: Int?) -> Point {
  place = choices.lead_to(move, choices.targets(desert, planted)) else panic("there's no lead")
  @camera().to_screen(place)
}

// Plants a segment and presses on the move, so that letting go makes it.
pub fn Player.hold(self, desert: Desert, move: Move) {
  for planted in [none, some(choices.pins_of(move)[0])] {
    at = @lead_to(move, desert, planted)
    @tab.point_at(css("canvas"), at.x, at.y)
    @tab.pointer_down()
    if planted is none { @tab.pointer_up() }
  }
}

pub fn Player.follow_route(self) { @play(@level.route) }

// Makes each move from the level's start, without waiting for any to play out.
pub fn Player.play(self, moves: [Move]) {
  var desert = @level.start()
  for move in moves {
    @hold(desert, move)
    @tab.pointer_up()
    desert = desert.after(move) else panic("a move was refused")
  }
}

// Asks for a hint, makes the move that it names, and returns the position after that.
pub fn Player.follow_hint(self, desert: Desert) -> Desert {
  @tab.click("Hint")
  wait(1s)
  hint = @advice()
  move = desert.snake.moves()
      .first_where(move => hint.starts_with(words.name_of(desert.snake, move)))
    else panic("the hint names no move")
  @hold(desert, move)
  @tab.pointer_up()
  desert.after(move) else panic("the hint's move was refused")
}

pub fn Player.shows_tip(self) -> Bool { @advice().starts_with(@level.tip) }
pub fn Player.moves(self) -> Text { @tab.texts(css("#moves")).join("") }
pub fn Player.title(self) -> Text { @tab.texts(css("header h2")).join("") }
