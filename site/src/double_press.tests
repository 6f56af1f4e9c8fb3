// Presses buttons twice in a hurry, with something to lose behind each.
import math { tau }
import random
import test_tabs { BoundingBox, BrowserTab, css, wait }
import ./browsing { draft_key, game_key, press_each }
import ./camera { Camera }
import ./levels { levels }
import ./making/editing { Maker }
import ./making/samples { five_mover }
import ./playing { Player }
import ./point { Point, center_of, polar }
import ./pointing { Pointing }

with test_tabs

type Scene =
  | in_play
  | levels_list
  | help_in_play
  | checking
  | won
  | ready_to_save
  | snake_laid
  | help_in_editor
  | asked_by_leave
  | asked_by_link

// The buttons that take themselves away or bring up others. Undo and Redo are meant to repeat.
const buttons: List<(Scene, Text)> = [
  (:in_play, "Levels"),
  (:in_play, "Restart"),
  (:levels_list, "Close"),
  (:levels_list, "Make a level"),
  (:levels_list, "Make from here"),
  (:levels_list, css(".tile[aria-current=true]")),
  (:levels_list, css(".tile", showing: "The Kiln")),
  (:levels_list, css(".made .tile")),
  (:help_in_play, "Close"),
  (:checking, "Cancel"),
  (:won, "Play again"),
  (:won, "Next level"),
  (:ready_to_save, "Save"),
  (:ready_to_save, "Leave"),
  (:snake_laid, "Confirm"),
  (:help_in_editor, "Close"),
  (:asked_by_leave, "Keep editing"),
  (:asked_by_leave, "Lose my edits"),
  (:asked_by_link, "Keep editing"),
  (:asked_by_link, "Lose my edits"),
]

// Each scene has a move made in level 7. Wherever there's a board, it has had the focus, and the
// keyboard is on a move or on bare sand, so that one more Enter there would change something.
fn start_in(scene: Scene, width: Int = 800, height: Int = 560) -> BrowserTab {
  tab = browsing.new_tab(is_still: true)
  tab.resize(width, height)
  tab.store(:local, game_key, `{"level":"Room for Two","moves":[{"flip":[0,5]}]}`)
  browsing.store_tile(tab, "Five", five_mover(), 5)
  tab.visit("/")
  press_each(tab, "right enter left")
  match scene {
    :in_play => {}
    :levels_list => tab.press("l")
    :help_in_play => tab.press("?")
    :won => {
      tab.press("r")
      Player { tab, level: levels[6] }.follow_route()
    }
    else => go_to_editor(tab, scene)
  }

  // A check would be over by then.
  if scene != :checking { wait(500ms) }
  tab
}

fn go_to_editor(tab: BrowserTab, scene: Scene) {
  for button in ["Levels", "Make from here"] { tab.click(button) }
  wait(500ms)
  tab.press("right")
  if scene is :asked_by_leave | :asked_by_link { press_each(tab, "enter right") }
  match scene {
    :ready_to_save => tab.type("Name", "Halfway")
    :snake_laid => {
      tab.click("Snake")
      press_each(tab, "left left enter right enter right enter right enter")
    }
    :help_in_editor => tab.press("?")
    :asked_by_leave => tab.click("Leave")
    else => tab.visit(browsing.link_to("Five", five_mover()))
  }
}

// What a stray press could change: the game, the layout, and what the page shows of any pick in
// either. The tool isn't part of that.
fn at_stake(tab: BrowserTab) -> List<Text> {
  [tab.stored(:local, game_key) else "", tab.stored(:session, draft_key) else ""]
    + tab.texts(css("main > header h2, #moves, #verdict, .advice"))
      .filter(line => not line.starts_with("Pick a spot to put"))
}

test "a button that's pressed twice by a key changes no more than it does once" {
  set_time_limit(120s)
  (scene, button) = buttons[each(0..buttons.size)]
  key = each("enter", "space")
  tab = start_in(scene)
  tab.press_in(button, key)
  wait(100ms)
  once = at_stake(tab)
  tab.press(key)
  wait(500ms)
  expect at_stake(tab) == once
}

// A place in the window, as the dialog or the page that's in front has it.
fn in_front(tab: BrowserTab, at: Point) -> (Text, Point) {
  front = css(if tab.count(css("dialog")) > 0 { "dialog" } else { "main" })
  box = tab.bounding_box(front)
  (front, Point { x: at.x - box.x, y: at.y - box.y })
}

fn move_to(tab: BrowserTab, at: Point) {
  (front, place) = in_front(tab, at)
  tab.point_at(front, place.x, place.y)
}

fn press_at(tab: BrowserTab, at: Point, is_touch: Bool) {
  if is_touch {
    (front, place) = in_front(tab, at)
    tab.finger_down(front, place.x, place.y)
    tab.finger_up()
  } else {
    move_to(tab, at)
    tab.pointer_down()
    tab.pointer_up()
  }
}

// Scrolls to the button, and returns a place in it. Its corners are 0, 0 and 1, 1.
fn place_in(tab: BrowserTab, button: Str, across: F64, down: F64) -> Point {
  tab.hover(button)
  box = tab.bounding_box(button)
  Point { x: box.x + box.width * across, y: box.y + box.height * down }
}

test "a button that's clicked or tapped twice changes no more than it does once" {
  set_time_limit(120s)
  (index, is_touch) = (each(0..buttons.size), each(false, true))
  (scene, button) = buttons[index]
  tab = if is_touch { start_in(scene, width: 375, height: 667) } else { start_in(scene) }
  var rng = random.new(index)
  first = place_in(tab, button, 0.2 + rng.float() * 0.6, 0.2 + rng.float() * 0.6)
  second = first + polar(if is_touch { 12.0 } else { 3.0 }, rng.float() * tau)
  press_at(tab, first, is_touch)
  wait(Duration.from_ms(50 + rng.below(450)))
  if not is_touch { move_to(tab, second) }
  once = at_stake(tab)
  press_at(tab, second, is_touch)
  wait(500ms)
  expect at_stake(tab) == once
}

// Opens Levels, and finds a tile that hides a segment of its own level. Returns where that segment
// will be, and where they all will.
fn find_hiding_tile(tab: BrowserTab) -> (Point, List<Point>) {
  board = tab.bounding_box(css("#board"))
  tab.click("Levels")
  for index, tile in tab.bounding_boxes(css(".tile"))[..levels.size] {
    start = levels[index].start()
    camera = Camera.fitting(start.terrain.value, Point { x: board.width, y: board.height })
    places = start.snake.segments.map(spot => {
      camera.to_screen(center_of(spot)) + Point { x: board.x, y: board.y }
    })

    hidden = places.first_where(at => {
      5.0 < at.x - tile.x < tile.width - 5.0 and 5.0 < at.y - tile.y < tile.height - 5.0
    })

    if index > 0 and hidden is some(at) { return (at, places) }
  }

  panic("no tile hides a segment")
}

test "a tile's second and third click plant nothing, but one elsewhere or half a second later does" {
  set_time_limit(120s)
  (is_touch, is_elsewhere) = (each(false, true), each(false, true))
  player = start_sized(1, 800, 700)
  tab = player.tab
  (hidden, segments) = find_hiding_tile(tab)
  press_at(tab, hidden, is_touch)
  for pause in [150ms, 349ms] {
    wait(pause)
    press_at(tab, hidden, is_touch)
    expect not player.advice().contains("is planted")
  }

  nearest = segments.filter(at => at != hidden).min_by(at => at.distance_to(hidden))
  if not is_elsewhere { wait(1ms) }
  press_at(tab, if is_elsewhere and nearest is some(at) { at } else { hidden }, is_touch)
  expect player.advice().contains("is planted")
}

// A browser counts these as two clicks, as it does if the hand slips.
test "a second click doesn't press Restart, when a tile has just uncovered it" {
  set_time_limit(120s)
  tab = start_in(:in_play, width: 375, height: 667)
  at = place_in(tab, "Restart", 0.3, 0.2)
  tab.click("Levels")
  tile = css(".tile[aria-current=true]")
  tab.scroll_by(css("dialog"), 0.0, place_in(tab, tile, 0.5, 0.5).y - at.y)
  expect tab.bounding_box(tile).overlaps(BoundingBox { x: at.x, y: at.y, width: 1.0, height: 1.0 })
  for (pause, count) in [(0ms, "1"), (150ms, "1"), (350ms, "0")] {
    wait(pause)
    press_at(tab, at, false)
    expect tab.count(css("dialog")) == 0 and tab.texts(css("#moves")) == [count]
  }
}

test "a second click doesn't open a level whose tile has just come over Levels" {
  set_time_limit(120s)
  player = start_sized(18, 800, 560)
  tab = player.tab
  player.play(player.level.route[..1])
  at = place_in(tab, "Levels", 0.5, 0.9)
  press_at(tab, at, false)
  spot = BoundingBox { x: at.x, y: at.y, width: 1.0, height: 1.0 }
  expect tab.bounding_boxes(css(".tile")).any(tile => tile.overlaps(spot))
  wait(150ms)
  press_at(tab, at, false)
  expect tab.texts(css("dialog h2")) == ["Levels"] and player.moves() == "1"
}

test "a double click outside a dialog closes it, and picks nothing" {
  set_time_limit(120s)
  tab = start_in(:help_in_play, width: 1100, height: 560)
  (outside, is_touch) = (Point { x: 40.0, y: 280.0 }, each(false, true))
  press_at(tab, outside, is_touch)
  wait(150ms)
  press_at(tab, outside, is_touch)
  move_to(tab, outside)
  expect tab.count(css("dialog")) == 0
  expect tab.has_text(css(".advice"), "Segment 1 is planted.")
}

// Presses the middle of the button twice, and returns that place.
fn press_twice(tab: BrowserTab, button: Str, is_touch: Bool) -> Point {
  at = place_in(tab, button, 0.5, 0.5)
  press_at(tab, at, is_touch)
  wait(150ms)
  press_at(tab, at, is_touch)
  at
}

fn start_sized(number: Int, width: Int, height: Int) -> Player {
  player = playing.start_level(number, is_still: true)
  player.tab.resize(width, height)
  player
}

test "a double click or tap on a button that opens the editor puts nothing down" {
  set_time_limit(240s)
  is_touch = each(false, true)
  player = start_sized(7, 1920, 1080)
  tab = player.tab
  maker = Maker { tab, layout: samples.of_level(7) }
  player.play([:flip(0, 5)])
  tab.click("Levels")
  _ = press_twice(tab, "Make from here", is_touch)
  expect maker.verdict() == "Par 3" and maker.content(2, 7) == "sand." and tab.is_disabled("Undo")
  tab.click("Leave")
  expect player.moves() == "1"
  tab.click("Levels")
  _ = press_twice(tab, "Make a level", is_touch)
  expect maker.content(1, 7) == "sand." and tab.is_disabled("Undo")
}

test "a double click on Keep editing keeps the layout and its par, and a later click there picks" {
  set_time_limit(240s)
  maker = editing.open_on(start_sized(1, 1280, 800).tab, samples.of_level(1))
  maker.put("Stone", 1, 1)
  expect maker.find_par() == "Par 1"
  maker.tab.click("Leave")
  at = press_twice(maker.tab, "Keep editing", false)
  expect maker.verdict() == "Par 1" and maker.content(4, 4) == "sand."
  wait(1s)
  press_at(maker.tab, at, false)
  expect maker.content(4, 4) == "a stone." and maker.find_par() == "Par 5"
}
