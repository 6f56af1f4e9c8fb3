// Helpers with which page tests point at a board, whether it's the game's or the editor's.
import test_tabs { BrowserTab, TestColor, css }
import ./camera { Camera }
import ./making/layout { Layout }
import ./making/samples { spot_of }
import ./point { Point, center_of }

// A spot is named as the editor names it. `pick(6, 4)` picks spot 6 of row 4, counting from 1, from
// the left and from the top, in a wide window.
pub trait Pointing {
  board_tab(self) -> BrowserTab
  clearing(self) -> Layout

  camera(self) -> Camera {
    box = @board_tab().bounding_box(css("#board"))
    Camera.fitting(@clearing().start().terrain.value, Point { x: box.width, y: box.height })
  }

  pixel(self, place: Int, row: Int) -> Point {
    @camera().to_screen(center_of(spot_of(@clearing(), place, row)))
  }

  point_at(self, place: Int, row: Int) {
    at = @pixel(place, row)
    @board_tab().point_at(css("#board"), at.x, at.y)
  }

  pick(self, place: Int, row: Int) {
    @point_at(place, row)
    @board_tab().pointer_down()
    @board_tab().pointer_up()
  }

  // Leaves the finger down.
  touch(self, place: Int, row: Int) { @touch_with(1, place, row) }

  touch_with(self, finger: Int, place: Int, row: Int) {
    at = @pixel(place, row)
    @board_tab().finger_down(css("#board"), at.x, at.y, finger: finger)
  }

  tap(self, place: Int, row: Int) {
    @touch(place, row)
    @board_tab().finger_up()
  }

  // Slides a finger from one spot to another, and returns how far that scrolled the page.
  swipe(self, from: (Int, Int), to: (Int, Int)) -> F64 {
    (tab, end) = (@board_tab(), @pixel(to.0, to.1))
    top = tab.bounding_box(css("#board")).y
    @touch(from.0, from.1)
    tab.finger_move(css("#board"), end.x, end.y)
    tab.finger_up()
    top - tab.bounding_box(css("#board")).y
  }

  color_at(self, place: Int, row: Int) -> TestColor { @color_beside(place, row, 0.0) }

  // `beside` is how far to the right of the spot's middle to look, in spots.
  color_beside(self, place: Int, row: Int, beside: F64) -> TestColor {
    at = @pixel(place, row)
    @board_tab().color_at(css("#board"), at.x + beside * @camera().zoom, at.y)
  }

  advice(self) -> Text { @board_tab().texts(css(".advice")).join("") }
}
