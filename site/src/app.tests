import test_tabs { css, wait }
import ./browsing { press_each }
import ./playing
import ./pointing { Pointing }

with test_tabs

test "planting a segment and picking a ring swings the head there" {
  player = playing.start()
  expect player.moves() == "0" and player.tab.texts(css("#par")) == ["1"]
  player.pick(4, 5)
  expect player.advice().starts_with("Segment 3 is planted.")
  player.point_at(5, 3)
  expect player.advice()
    == "Swing the head 60° counterclockwise around segment 3: 1 beetle goes home, the head reaches the shade."
  expect player.moves() == "0"
  player.pick(5, 3)
  expect player.moves() == "1"
  wait(2s)
  expect player.advice() == "The snake is in the shade, and all is quiet."
}

test "one drag from a segment to another makes a flip" {
  player = playing.start()
  player.point_at(4, 5)
  player.tab.pointer_down()
  player.point_at(2, 4)
  expect player.advice() == "Flip between segments 3 and 5."
  player.tab.pointer_up()
  expect player.moves() == "1"
}

test "a click at the edge of a segment plants it, and doesn't pick the ring that appears there" {
  player = playing.start()
  edge = player.pixel(5, 5).toward(player.pixel(4, 4), 0.54)
  player.tab.point_at(css("canvas"), edge.x, edge.y)
  expect player.advice() == "Plant segment 2 of 6."
  player.tab.pointer_down()
  player.tab.pointer_up()
  expect player.moves() == "0" and player.advice().starts_with("Segment 2 is planted.")
}

test "a drag that ends on bare sand makes no move, and leaves the segment planted" {
  player = playing.start()
  player.point_at(4, 5)
  player.tab.pointer_down()
  player.point_at(5, 3)
  player.point_at(1, 1)
  player.tab.pointer_up()
  expect player.moves() == "0" and player.advice().starts_with("Segment 3 is planted.")
}

test "picking the planted segment or bare sand unplants it, and picking its neighbor moves it" {
  player = playing.start()
  player.pick(4, 5)
  player.pick(4, 5)
  expect player.shows_tip()
  player.pick(4, 5)
  player.pick(5, 5)
  expect player.advice().starts_with("Segment 2 is planted.")
  player.pick(1, 1)
  expect player.shows_tip() and player.moves() == "0"
}

test "a touch that's interrupted makes no move, and nor does a second finger" {
  player = playing.start()
  player.touch(4, 5)
  player.touch_with(2, 5, 3)
  player.tab.finger_up(finger: 2)
  player.tab.finger_up()
  player.touch(5, 3)
  expect player.advice().starts_with("Swing the head")
  player.tab.cancel_touch()
  expect player.moves() == "0" and player.advice().starts_with("Segment 3 is planted.")
  player.touch(5, 3)
  player.tab.finger_up()
  expect player.moves() == "1"
}

test "a second click while the snake is in the air does nothing" {
  player = playing.start()
  player.pick(4, 5)
  player.pick(3, 3)
  player.pick(3, 3)
  wait(2s)
  expect player.moves() == "1" and player.shows_tip()
}

test "Undo, Redo and Restart step through the moves, even in the middle of one" {
  player = playing.start()
  tab = player.tab
  expect tab.is_disabled("Undo") and tab.is_disabled("Redo") and tab.is_disabled("Restart")
  player.pick(4, 5)
  player.pick(3, 3)
  tab.click("Undo")
  expect player.moves() == "0" and tab.is_disabled("Undo")
  tab.click("Redo")
  expect player.moves() == "1" and tab.is_disabled("Redo")

  player.pick(3, 3)
  expect player.advice().starts_with("Segment 1 is planted.")
  tab.click("Restart")
  expect player.moves() == "0" and player.shows_tip()
  tab.click("Undo")
  expect player.moves() == "1"
}

test "a level can be played with the keyboard alone" {
  player = playing.start()
  tab = player.tab
  tab.press("left")
  expect player.advice() == "Plant segment 6 of 6."
  for _ in 0..3 { tab.press("right") }
  tab.press("enter")
  expect player.advice().starts_with("Segment 3 is planted.")
  tab.press("escape")
  expect player.shows_tip()

  for key in ["right", "right", "right", "space", "left", "left", "left", "enter"] {
    tab.press(key)
  }

  wait(2s)
  expect tab.is_focused("Next level")
  tab.press("z")
  expect player.moves() == "0" and not tab.is_visible("Next level")
  tab.press("y")
  tab.press("enter")
  expect tab.texts(css("h2")) == ["2. The Flip"]
}

test "the key that wins a level doesn't also press Next level, even if the card comes at once" {
  tab = playing.start(is_still: true).tab
  pick = each("enter", "space")
  for key in ["right", "right", "right", pick, "left", "left", "left", pick] { tab.press(key) }
  expect tab.texts(css("h2")) == ["1. First Shade", "Shade in 1 move"]
  expect tab.is_focused("Next level")
}

test "a Space that's still held when the card comes doesn't press Next level" {
  tab = playing.start().tab
  press_each(tab, "right right right space left left left")
  tab.key_down("space")
  wait(2s)
  tab.key_repeat("space")
  tab.key_up("space")
  expect tab.texts(css("h2")) == ["1. First Shade", "Shade in 1 move"]
}

test "the tap that wins a level doesn't also press Play again, which appears under the finger" {
  player = playing.start_level(3, is_still: true)
  player.tab.resize(375, 667)
  for (place, row) in [(7, 4), (2, 4), (6, 6), (8, 6)] { player.tap(place, row) }

  expect player.tab.texts(css("h2")) == ["3. The Whole Length", "Shade in 2 moves"]
}

test "a move onto a stone is refused, and the reason stays on show after a tap" {
  player = playing.start_level(4)
  for (place, row) in [(2, 3), (4, 2)] { player.tap(place, row) }

  expect player.moves() == "0" and player.advice().starts_with("Too hot!")
}

test "the keyboard can find out that a move would land on a stone" {
  player = playing.start()
  press_each(player.tab, "right right enter")
  var heard = List<Text>()
  for _ in 0..10 {
    player.tab.press("shift+right")
    heard.push(player.advice())
  }

  expect heard.any(sentence => sentence.starts_with("Too hot!"))
}

test "the help opens and closes, and the game's keys do nothing behind it" {
  player = playing.start()
  player.move((4, 5), (3, 3))
  player.tab.press("?")
  expect player.tab.texts(css("dialog h3")) == ["Swing", "Flip", "Herd"]
  player.tab.press("z")
  player.tab.click("Close")
  expect player.moves() == "1" and player.tab.count(css("dialog")) == 0
  player.tab.press("ctrl+z")
  expect player.moves() == "0"
}

test "the page fits a small phone, where the board is turned on its side" {
  player = playing.start_level(3)
  player.tab.resize(320, 640)
  expect player.pixel(7, 4).y > player.pixel(2, 4).y + 100.0
  player.move((7, 4), (2, 4))
  expect player.tab.texts(css("#beetles")) == ["3 of 3"]
  expect not player.tab.overflows_horizontally(css("html"))
}
