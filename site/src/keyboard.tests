import test_tabs
import ./making/editing
import ./making/samples
import ./playing
import ./pointing { Pointing }

with test_tabs

test "Down and Up choose a segment, and the usual keys undo and redo, in the editor too" {
  set_time_limit(120s)
  player = playing.start_level(3, is_still: true)
  tab = player.tab
  for (key, segment) in [("down", 1), ("down", 2), ("up", 1)] {
    tab.press(key)
    expect player.advice() == "Plant segment {segment} of 8."
  }

  player.play([:flip(0, 7)])
  for (key, count) in [("ctrl+z", "0"), ("ctrl+shift+z", "1")] {
    tab.press(key)
    expect player.moves() == count
  }

  maker = editing.open_on(tab, samples.of_level(3))
  maker.put("Stone", 1, 1)
  for (undo, redo) in [("ctrl+z", "ctrl+shift+z"), ("z", "y")] {
    tab.press(undo)
    expect maker.content(1, 1) == "sand."
    tab.press(redo)
    expect maker.content(1, 1) == "a stone."
  }
}
