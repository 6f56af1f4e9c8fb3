import test_tabs { wait }
import ./playing
import ./pointing { Pointing }

with test_tabs

test "a newcomer is guided through the first level, but only until it's won" {
  player = playing.start()
  expect player.advice() == "{player.level.tip} Pick the glowing segment."
  player.move((4, 5), (5, 3))
  player.tab.click("Play again")
  expect player.advice() == player.level.tip
}

test "a hint names the next move, and is gone once the position changes" {
  player = playing.start_level(3)
  expect player.advice() == player.level.tip
  player.tab.click("Hint")
  expect player.advice() == "Flip between segments 1 and 8. Follow the glow."
  player.move((7, 4), (2, 4))
  expect player.advice() == "Every beetle is home. Now get your head into the shade."
}

test "off the known route, a hint comes from a search" {
  player = playing.start()
  player.move((4, 5), (3, 3))
  player.tab.click("Hint")
  wait(1s)
  expect player.advice() == "Swing the head 60° clockwise around segment 3. Follow the glow."
}

test "with a beetle knocked far from any burrow, a hint says how far to go back" {
  set_time_limit(120s)
  player = playing.start_level(9)
  player.move((6, 3), (6, 4))
  player.tab.click("Hint")
  expect player.advice() == "Looking for a way…"
  wait(2s)
  expect player.advice() == "No quick win turned up from here. Undo 1 move, and ask again."
}

test "a search that's overtaken by Undo says nothing" {
  player = playing.start_level(9)
  player.move((6, 3), (6, 4))
  player.tab.click("Hint")
  player.tab.click("Undo")
  wait(2s)
  expect player.advice() == player.level.tip
  player.tab.click("Redo")
  expect player.advice() == player.level.tip
}

test "an old hint doesn't come back when other moves lead to the same position" {
  player = playing.start_level(4)
  player.tab.click("Hint")
  expect player.advice().ends_with("Follow the glow.")
  player.move((2, 2), (3, 3))
  player.move((2, 2), (2, 3))
  expect player.moves() == "2" and player.advice() == player.level.tip
}
