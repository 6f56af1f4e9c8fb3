// Laying a new snake, with each kind of input.
import test_tabs { BrowserTab, css, wait }
import ../browsing { press_each, wait_for_search }
import ../playing
import ../pointing { Pointing }
import ./editing { Maker }
import ./samples

with test_tabs

const apart = "That spot doesn't touch the one before."

// Presses Tab until the control has the focus, and then Enter.
fn tab_to(tab: BrowserTab, target: Str) {
  for _ in 0..40 {
    if tab.is_focused(target) { return tab.press("enter") }
    tab.press("tab")
  }

  panic("Tab never reaches {target}")
}

test "a snake can be laid with the keyboard alone" {
  set_time_limit(120s)
  tab = playing.start().tab
  tab.press("l")
  tab_to(tab, "Make a level")
  maker = Maker { tab, layout: samples.of_level(1) }
  press_each(tab, "right right right right right down down down down")
  expect maker.advice() == "Spot 6 of row 5: the snake's head."
  tab.press("enter")
  expect maker.advice() == "The snake is there."

  tab_to(tab, "Snake")
  press_each(tab, "left left enter up up up up left left space")
  expect maker.advice() == apart
  press_each(tab, "right down down down down enter left up enter")
  expect maker.advice() == "Spot 2 of row 4: the snake. Pick at least 1 more."
  expect tab.is_disabled("Confirm")
  press_each(tab, "left enter")
  tab_to(tab, "Confirm")
  tab_to(tab, "Find par")
  wait_for_search()
  expect maker.verdict() == "Par 4"
}

test "a snake can be laid by touch on a phone" {
  set_time_limit(120s)
  tab = playing.start().tab
  tab.resize(375, 667)
  for button in ["Levels", "Make a level", "Stone"] { tab.tap(button) }
  maker = Maker { tab, layout: samples.of_level(1) }
  maker.tap(6, 5)
  expect maker.advice() == "The snake is there."

  tab.tap("Snake")
  maker.tap(4, 5)
  maker.tap(1, 1)
  expect maker.advice() == apart
  maker.tap(3, 5)
  maker.tap(2, 4)
  expect tab.is_disabled("Confirm")
  maker.tap(1, 4)
  for button in ["Confirm", "Find par"] { tab.tap(button) }
  wait_for_search()
  expect maker.verdict() == "Par 4"
}

test "on a board that's turned, each arrow key still goes the way that it points" {
  maker = editing.start_from(3)
  maker.tab.resize(375, 812)
  middle = maker.pixel(4, 4)
  expect maker.pixel(5, 4).x == middle.x
  for (key, place, row) in [("down", 5, 4), ("up", 3, 4), ("left", 4, 5), ("right", 4, 3)] {
    maker.point_at(4, 4)
    maker.tab.press(key)
    expect maker.advice().starts_with("Spot {place} of row {row}:")
    moved = maker.pixel(place, row) - middle
    onward = match key {
      "down" => moved.y
      "up" => -moved.y
      "right" => moved.x
      else => -moved.x
    }

    expect onward > 20.0
    maker.point_at(1, 1)
  }
}

test "the old snake and its par stand until a new one is confirmed, which is one edit" {
  set_time_limit(120s)
  maker = editing.start_from(1)
  tab = maker.tab
  expect maker.find_par() == "Par 1"
  tab.click("Snake")
  maker.pick(5, 4)
  expect maker.advice() == "The snake has to lie on bare sand."
  for place in [1, 2, 1] { maker.pick(place, 5) }
  expect maker.advice() == "You've already picked that spot."
  for place in 3..=8 { maker.pick(place, 5) }
  maker.pick(7, 4)
  expect maker.advice() == "A snake has at most 8 segments."
  tab.click("Undo")
  expect maker.content(6, 5) == "the snake's head. Confirm these 7 segments."
  wait(500ms)
  drawn = maker.color_at(1, 5)
  tab.press("escape")
  wait(500ms)
  expect maker.color_at(1, 5) != drawn and tab.is_disabled("Confirm") and tab.is_disabled("Undo")
  expect maker.verdict() == "Par 1"

  for place in 1..=5 { maker.pick(place, 5) }
  tab.click("Confirm")
  tab.click("Sand")
  expect maker.content(1, 5) == "the snake's head." and maker.content(6, 5) == "sand."
  expect maker.verdict() == "No par yet"
  tab.click("Undo")
  expect maker.content(6, 5) == "the snake's head." and tab.is_disabled("Undo")
}
