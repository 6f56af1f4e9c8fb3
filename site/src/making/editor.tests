import test_tabs { TestColor, css, wait }
import ../browsing { game_key, press_each }
import ../playing
import ../pointing { Pointing }
import ./editing { Maker }
import ./samples

with test_tabs

fn is_sandy(color: TestColor) -> Bool { color.r > 200 and color.g > 170 and color.b > 110 }

test "each piece replaces what was there and is drawn, and a pebble sits on a burrow" {
  set_time_limit(120s)
  maker = editing.start_from(1)
  maker.tab.set_reduced_motion(true)
  var colors = List<TestColor>()
  for (brush, content) in [
    ("Stone", "a stone."),
    ("Shade", "shade."),
    ("Pebble", "a pebble."),
    ("Burrow", "a burrow."),
    ("Pebble", "a pebble on a burrow."),
    ("Beetle", "a beetle."),
    ("Sand", "sand."),
  ] {
    maker.put(brush, 1, 1)
    expect maker.content(1, 1) == content and maker.tab.attribute(brush, "aria-pressed") == "true"
    wait(500ms)
    color = maker.color_at(1, 1)
    expect is_sandy(color) == (brush == "Sand") and colors.last() != color
    colors.push(color)
  }
}

test "a spot under the snake is refused, and a pick that changes nothing isn't an edit" {
  maker = editing.start_from(1)
  maker.put("Stone", 6, 5)
  expect maker.advice() == "The snake is there."
  maker.pick(5, 4)
  expect maker.content(6, 5) == "the snake's head." and maker.tab.is_disabled("Undo")
  maker.tab.click("Leave")
  expect maker.tab.texts(css("h2")) == ["1. First Shade"]
}

test "Undo and Redo step through the edits, and a new edit drops what could be redone" {
  set_time_limit(120s)
  maker = editing.start_from(1)
  tab = maker.tab
  maker.put("Stone", 1, 1)
  maker.put("Beetle", 1, 1)
  tab.click("Undo")
  expect maker.content(1, 1) == "a stone."
  tab.press("z")
  expect maker.content(1, 1) == "sand." and tab.is_disabled("Undo")
  tab.click("Redo")
  expect maker.content(1, 1) == "a stone." and tab.is_enabled("Redo")
  maker.pick(2, 1)
  expect tab.is_disabled("Redo")
}

test "a tap that slips picks where it came down, and one that's interrupted picks nothing" {
  maker = editing.start_from(1)
  (tab, from, to) = (maker.tab, maker.pixel(1, 1), maker.pixel(2, 1))
  tab.finger_down(css("#board"), to.x, to.y)
  tab.cancel_touch()
  (down, up) = (from.toward(to, 0.4), from.toward(to, 0.6))
  tab.finger_down(css("#board"), down.x, down.y)
  tab.finger_move(css("#board"), up.x, up.y)
  tab.finger_up()
  expect maker.content(1, 1) == "a stone." and maker.content(2, 1) == "sand."
}

test "leaving with an edit asks first, and nothing in the editor changes the game" {
  set_time_limit(120s)
  player = playing.start_level(3)
  tab = player.tab
  player.move((7, 4), (2, 4))
  game = tab.stored(:local, game_key)
  maker = editing.open_on(tab, samples.of_level(3))
  press_each(tab, "z r h l")
  maker.put("Stone", 1, 1)
  tab.click("Leave")
  tab.click("Keep editing")
  expect maker.content(1, 1) == "a stone."
  tab.click("Leave")
  tab.click("Lose my edits")
  expect player.title() == "3. The Whole Length" and player.moves() == "1"
  expect tab.stored(:local, game_key) == game
}

test "Find par follows each edit, which withdraws the par before it" {
  set_time_limit(120s)
  maker = editing.start_from(1)
  tab = maker.tab
  tab.type("Name", "Mine")
  expect maker.find_par() == "Par 1" and tab.is_enabled("Save")
  maker.put("Stone", 4, 4)
  expect maker.verdict() == "No par yet" and tab.is_disabled("Save")
  expect maker.find_par() == "Par 5"
  for spot in [(4, 4), (6, 5)] { maker.pick(spot.0, spot.1) }
  expect maker.verdict() == "Par 5"
  tab.click("Undo")
  expect maker.verdict() == "No par yet"
  maker.put("Pebble", 3, 1)
  expect maker.find_par() == "Par 5"
  maker.put("Sand", 3, 1)
  expect maker.find_par() == "Add a burrow."
  for (place, row) in [(5, 2), (6, 2), (5, 3), (6, 3)] { maker.pick(place, row) }
  expect maker.find_par() == "Add some shade."
}

test "a snake that's walled in has no way to win" {
  set_time_limit(120s)
  maker = editing.start_from(4)
  maker.put("Stone", 2, 1)
  expect maker.find_par() == "Par 4"
  maker.tab.type("Name", "Mine")
  maker.pick(4, 1)
  expect maker.find_par() == "There's no way to win." and maker.tab.is_disabled("Save")
}

test "a search says nothing once it's cancelled, or overtaken by an edit, Undo or leaving" {
  set_time_limit(120s)
  maker = editing.start_from(1)
  tab = maker.tab
  maker.put("Stone", 4, 4)
  for way in ["Cancel", "an edit", "Undo", "Leave"] {
    tab.click("Find par")
    expect maker.verdict() == "Working it out…"
    if way == "an edit" { maker.pick(1, 1) } else { tab.click(way) }
    if way == "Leave" {
      tab.click("Lose my edits")
      _ = editing.open_on(tab, maker.layout)
    }

    wait(1s)
    expect maker.verdict() == "No par yet"
    expect maker.content(4, 4) == if way == "Leave" { "sand." } else { "a stone." }
  }
}

test "the help explains making a level, and can be read in the editor" {
  tab = editing.start_from(1).tab
  tab.press("?")
  tab.click("Your own levels")
  for word in ["Make a level", "Make from here", "Find par", "Copy link"] {
    expect tab.has_text(css("details[open]"), word)
  }

  tab.click("Close")
  expect tab.texts(css("h2")) == ["Make a level"]
}
