// The pointer's gestures on the editor's board.
import test_tabs { css }
import ../pointing { Pointing }
import ./editing { Maker }

with test_tabs

fn first_row(maker: Maker) -> List<Text> { List.filled_by(4, i => maker.content(i + 1, 1)) }

test "a drag puts a piece just where it ends, and a right click or a second finger puts none" {
  set_time_limit(120s)
  maker = editing.start_from(1)
  tab = maker.tab
  maker.point_at(1, 1)
  tab.pointer_down()
  for place in [2, 4] { maker.point_at(place, 1) }
  tab.pointer_up()
  expect first_row(maker) == ["sand.", "sand.", "a burrow.", "a stone."]
  tab.click("Undo")
  expect tab.is_disabled("Undo")

  maker.point_at(4, 4)
  tab.right_click(css("#board"))
  expect maker.content(4, 4) == "sand." and tab.is_disabled("Undo")

  maker.touch(1, 1)
  maker.touch_with(2, 4, 1)
  tab.finger_up(finger: 2)
  tab.finger_up()
  expect first_row(maker) == ["a stone.", "sand.", "a burrow.", "sand."]
}

test "a finger that slides scrolls a page that's too tall, and puts nothing down" {
  maker = editing.start_from(1)
  maker.tab.resize(360, 380)
  expect maker.swipe((1, 4), (1, 1)) > 0.0 and maker.tab.is_disabled("Undo")
}
