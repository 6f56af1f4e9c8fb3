// Helpers with which page tests play the game as a person would.
import test_tabs { BrowserTab, TestColor, css, wait }
import time { Date }
import ./browsing
import ./camera { Camera }
import ./choices
import ./daily
import ./desert { Desert }
import ./hex { Hex }
import ./level { Level }
import ./levels { levels }
import ./point { Point, center_of }
import ./snake { Move }
import ./words

pub data Player { tab: BrowserTab, level: Level }

pub fn start(is_still: Bool = false) -> Player {
  tab = browsing.new_tab(is_still: is_still)
  tab.visit("/")
  Player { tab, level: levels[0] }
}

// Opens the page, and goes to the level with this number.
pub fn start_level(number: Int, is_still: Bool = false) -> Player {
  open_level(start(is_still: is_still).tab, number)
}

pub fn open_level(tab: BrowserTab, number: Int) -> Player {
  tab.click("Levels")
  tab.click(css(".tile", showing: "{number}. {levels[number - 1].name}"))
  Player { tab, level: levels[number - 1] }
}

// `today` has to be the page's date, which is 2027-03-01 until a test has waited.
pub fn open_dune(tab: BrowserTab, today: Str) -> Player {
  tab.click("Levels")
  tab.click(css(".tile", showing: "Today's dune"))
  Player { tab, level: daily.level_for(Date.parse(today) else panic("that isn't a date")) }
}

// Leaves the page for this long, and then loads it again.
pub fn come_back(tab: BrowserTab, later: Duration) {
  tab.hide()
  wait(later)
  tab.show()
  tab.reload()
}

// What the Levels dialog says: its total, and then the line on each tile, with the dune's last.
pub fn scores_in(tab: BrowserTab) -> (Text, List<Text>) {
  tab.click("Levels")
  scores = (tab.texts(css("dialog .note")).join(""), tab.texts(css(".tile small")))
  tab.click("Close")
  scores
}

// Picks two spots, and waits for the move to play out.
pub fn Player.move(self, first: (Int, Int), second: (Int, Int)) {
  @pick(first.0, first.1)
  @pick(second.0, second.1)
  wait(1.75s)
}

pub fn Player.camera(self) -> Camera {
  box = @tab.bounding_box(css("canvas"))
  Camera.fitting(@level.start().terrain.value, Point { x: box.width, y: box.height })
}

// Spots are named as they lie in the level's sketch, by the column of their mark and their row.
pub fn Player.pixel(self, column: Int, row: Int) -> Point {
  @camera().to_screen(center_of(Hex { q: (column - row) / 2, r: row }))
}

pub fn Player.point_at(self, column: Int, row: Int) {
  at = @pixel(column, row)
  @tab.point_at(css("canvas"), at.x, at.y)
}

pub fn Player.pick(self, column: Int, row: Int) {
  @point_at(column, row)
  @tab.pointer_down()
  @tab.pointer_up()
}

// Where to pick next on the way to the move.
pub fn Player.lead_to(self, move: Move, desert: Desert, planted: Int?) -> Point {
  place = choices.lead_to(move, choices.targets(desert, planted)) else panic("there's no lead")
  @camera().to_screen(place)
}

// Plants a segment and presses on the move, so that letting go makes it.
pub fn Player.hold(self, desert: Desert, move: Move) {
  for planted in [none, some(choices.pins_of(move)[0])] {
    at = @lead_to(move, desert, planted)
    @tab.point_at(css("canvas"), at.x, at.y)
    @tab.pointer_down()
    if planted is none { @tab.pointer_up() }
  }
}

pub fn Player.follow_route(self) { @play(@level.route) }

// Makes each move from the level's start, without waiting for any to play out.
pub fn Player.play(self, moves: [Move]) {
  var desert = @level.start()
  for move in moves {
    @hold(desert, move)
    @tab.pointer_up()
    desert = desert.after(move) else panic("a move was refused")
  }
}

// Asks for a hint, makes the move that it names, and returns the position after that.
pub fn Player.follow_hint(self, desert: Desert) -> Desert {
  @tab.click("Hint")
  wait(1s)
  hint = @advice()
  move = desert.snake.moves()
      .first_where(move => hint.starts_with(words.name_of(desert.snake, move)))
    else panic("the hint names no move")
  @hold(desert, move)
  @tab.pointer_up()
  desert.after(move) else panic("the hint's move was refused")
}

pub fn Player.touch(self, column: Int, row: Int, finger: Int = 1) {
  at = @pixel(column, row)
  @tab.finger_down(css("canvas"), at.x, at.y, finger: finger)
}

// `beside` is how far to the right of the spot's middle to look, in spots.
pub fn Player.color_at(self, column: Int, row: Int, beside: F64 = 0.0) -> TestColor {
  at = @pixel(column, row)
  @tab.color_at(css("canvas"), at.x + beside * @camera().zoom, at.y)
}

pub fn Player.advice(self) -> Text { @tab.texts(css(".advice")).join("") }
pub fn Player.shows_tip(self) -> Bool { @advice().starts_with(@level.tip) }
pub fn Player.moves(self) -> Text { @tab.texts(css("#moves")).join("") }
pub fn Player.title(self) -> Text { @tab.texts(css("header h2")).join("") }
