// Helpers with which page tests play the game as a person would.
import test_tabs { BrowserTab, TestColor, css, open_tab, wait }
import ./camera { Camera }
import ./hex { Hex }
import ./level { Level }
import ./levels { levels }
import ./point { Point, center_of }

pub data Player { tab: BrowserTab, level: Level }

pub fn start() -> Player {
  tab = open_tab("/")

  // Every frame is really painted, so a small window and few frames keep the tests quick.
  tab.resize(800, 560)
  tab.set_frame_rate(4)
  Player { tab, level: levels[0] }
}

// Opens the page, and goes to the level with this number.
pub fn start_level(number: Int) -> Player {
  tab = start().tab
  tab.click("Levels")
  tab.click(css(".tile", showing: levels[number - 1].name))
  Player { tab, level: levels[number - 1] }
}

// Picks two spots, and waits for the move to play out.
pub fn Player.move(self, first: (Int, Int), second: (Int, Int)) {
  @pick(first.0, first.1)
  @pick(second.0, second.1)
  wait(1.75s)
}

// Spots are named as they lie in the level's sketch, by the column of their mark and their row.
pub fn Player.pixel(self, column: Int, row: Int) -> Point {
  box = @tab.bounding_box(css("canvas"))
  camera = Camera.fitting(@level.start().terrain.value, Point { x: box.width, y: box.height })
  camera.to_screen(center_of(Hex { q: (column - row) / 2, r: row }))
}

pub fn Player.point_at(self, column: Int, row: Int) {
  at = @pixel(column, row)
  @tab.point_at(css("canvas"), at.x, at.y)
}

pub fn Player.pick(self, column: Int, row: Int) {
  @point_at(column, row)
  @tab.pointer_down()
  @tab.pointer_up()
}

pub fn Player.touch(self, column: Int, row: Int, finger: Int = 1) {
  at = @pixel(column, row)
  @tab.finger_down(css("canvas"), at.x, at.y, finger: finger)
}

pub fn Player.color_at(self, column: Int, row: Int) -> TestColor {
  at = @pixel(column, row)
  @tab.color_at(css("canvas"), at.x, at.y)
}

pub fn Player.advice(self) -> Text { @tab.texts(css(".advice")).join("") }
pub fn Player.shows_tip(self) -> Bool { @advice().starts_with(@level.tip) }
pub fn Player.moves(self) -> Text { @tab.texts(css("#moves")).join("") }
