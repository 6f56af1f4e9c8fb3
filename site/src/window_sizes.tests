// The page in windows of several shapes. It scrolls only if the board needs the room.
import random
import test_tabs { BoundingBox, BrowserTab, css, wait }
import ./making/editing
import ./making/samples
import ./playing
import ./pointing { Pointing }

with test_tabs

data Screen { width: Int, height: Int }

// The shortest is what's left of a phone's screen under its browser's own bars.
const sideways_phones = [
  Screen { width: 568, height: 320 },
  Screen { width: 667, height: 375 },
  Screen { width: 740, height: 340 },
  Screen { width: 844, height: 290 },
]

const other_screens = [
  Screen { width: 320, height: 568 },
  Screen { width: 360, height: 430 },
  Screen { width: 700, height: 480 },
  Screen { width: 1024, height: 600 },
]

fn Screen.shows(self, box: BoundingBox) -> Bool {
  0.0 <= box.x < box.x + box.width <= F64(@width)
    and 0.0 <= box.y < box.y + box.height <= F64(@height)
}

// Expects just this many parts, all wholly in the window, and none on top of another.
fn expect_laid_out(tab: BrowserTab, screen: Screen, selector: Str, count: Int) {
  boxes = tab.bounding_boxes(css(selector))
  expect boxes.size == count
  for i, box in boxes {
    expect screen.shows(box)
    expect not boxes[..i].any(other => other.overlaps(box))
  }
}

test "the board, the score, the advice and every button are in the window" {
  set_time_limit(120s)
  tab = playing.start_level(3).tab
  for screen in sideways_phones[..] + other_screens {
    tab.resize(screen.width, screen.height)
    expect_laid_out(tab, screen, "#board, hgroup, .tally div, .advice, button", 13)
    expect tab.bounding_boxes(css("button")).all(box => min(box.width, box.height) >= 40.0)
    expect not tab.overflows_horizontally(css("html"))
  }
}

test "on a phone that's held sideways, a level can be won by touch, and the next one opened" {
  set_time_limit(120s)
  screen = sideways_phones[each(0..sideways_phones.size)]
  player = playing.start()
  tab = player.tab
  tab.resize(screen.width, screen.height)
  expect player.pixel(5, 5).x - player.pixel(4, 5).x >= 36.0
  for (place, row) in [(4, 5), (5, 3)] { player.tap(place, row) }

  wait(2s)
  expect_laid_out(tab, screen, ".victory, main > header, main > footer", 3)
  tab.tap("Next level")
  tab.tap("Levels")
  expect_laid_out(tab, screen, "dialog", 1)
  tab.tap("Close")
  expect tab.texts(css("h2")) == ["2. The Flip"]
}

test "zoomed far in, the board is large enough to play, and the page scrolls to the rest" {
  set_time_limit(120s)
  screen = each(Screen { width: 320, height: 256 }, Screen { width: 427, height: 341 })
  player = playing.start_level(18)
  tab = player.tab
  tab.resize(screen.width, screen.height)
  board = tab.bounding_box(css("#board"))
  expect board.width >= 300.0 and board.height >= 240.0
  expect not tab.overflows_horizontally(css("html"))
  for button in ["Levels", "Help", "Sound"] { expect screen.shows(tab.bounding_box(button)) }
  tab.scroll_by(css("#board"), 0.0, 999.0)
  for button in ["Hint", "Undo", "Redo", "Restart"] {
    expect screen.shows(tab.bounding_box(button))
  }

  tab.click("Hint")
  expect player.advice() == "Flip between segments 2 and 6. Follow the glow."
  tab.scroll_by(css("#board"), 0.0, -999.0)

  // `point_at` scrolls the whole board into view, so this stops where it already is.
  tab.scroll_by(css("#board"), 0.0, 70.0)
  player.pick(2, 6)
  player.point_at(2, 2)
  expect tab.bounding_box(css("#board")).y == board.y - 70.0
  expect player.advice().starts_with("Flip between segments 2 and 6")
  player.pick(2, 2)
  expect player.moves() == "1"
}

// Expects that scrolling up and down is enough to bring each of these parts wholly into the window.
fn expect_reachable(tab: BrowserTab, screen: Screen, selector: Str, count: Int) {
  tab.scroll_by(css("#board"), 0.0, 999.0)
  lowest = tab.bounding_boxes(css(selector))
  tab.scroll_by(css("#board"), 0.0, -999.0)
  boxes = tab.bounding_boxes(css(selector))
  travel = boxes[0].y - lowest[0].y

  // A page scrolls by whole pixels.
  more = if travel > 0.0 { travel.to_int_clamped(0, 999) + 1 } else { 0 }
  expect_laid_out(tab, Screen { ..screen, height: screen.height + more }, selector, count)
  expect not tab.overflows_horizontally(css("html"))

  // It scrolls only for the sake of the board's least height.
  expect travel == 0.0 or tab.bounding_box(css("#board")).height == 240.0
}

test "any window that's 320 wide has a board of 300 by 240, and the rest within reach" {
  set_time_limit(240s)
  tab = playing.start_level(18).tab
  var rng = random.new(1), screens: List<Screen> = [Screen { width: 360, height: 380 }]
  for width in [320, 480, 539, 540, 768] {
    for height in [160, 239, 240, 479] { screens.push(Screen { width, height }) }
  }

  for _ in 0..20 {
    screens.push(Screen { width: 320 + rng.below(500), height: 150 + rng.below(400) })
  }

  for screen in screens {
    tab.resize(screen.width, screen.height)
    board = tab.bounding_box(css("#board"))
    expect board.width >= 300.0 and board.height >= 240.0
    expect_reachable(tab, screen, "#board, hgroup, .tally div, .advice, button", 13)
    expect tab.bounding_boxes(css("button")).all(box => min(box.width, box.height) >= 40.0)

    // The bars stay beside the board wherever that leaves it wide enough.
    if screen.width >= 540 and screen.height < 480 {
      expect board.y == 0.0 and board.height == F64(max(screen.height, 240))
    }
  }
}

test "the editor's board keeps its least size, and every tool is within reach" {
  set_time_limit(240s)
  tab = editing.start_from(18).tab
  tab.click("Snake")
  var screens = sideways_phones[..] + other_screens
  for width in [320, 375, 539, 540, 768] {
    for height in [200, 479, 667] { screens.push(Screen { width, height }) }
  }

  for screen in screens {
    tab.resize(screen.width, screen.height)
    board = tab.bounding_box(css("#board"))
    expect board.width >= 300.0 and board.height >= 240.0
    expect tab.bounding_boxes(css("button")).all(box => min(box.width, box.height) >= 40.0)
    expect not tab.overflows_horizontally(css("html"))

    tab.scroll_by(css("#board"), 0.0, 999.0)
    expect screen.shows(tab.bounding_box("Save"))
    tab.scroll_by(css("#board"), 0.0, -999.0)
    parts = "#board, hgroup, #verdict, .advice, button, input"
    expect_laid_out(tab, Screen { ..screen, height: max(screen.height, 568) }, parts, 19)
  }
}

test "in the smallest windows, the card and the dialogs fit too" {
  set_time_limit(120s)
  screen = each(Screen { width: 320, height: 256 }, Screen { width: 540, height: 200 })
  player = playing.start()
  tab = player.tab
  tab.resize(screen.width, screen.height)
  tab.set_reduced_motion(true)
  player.follow_route()
  expect_reachable(tab, screen, ".victory, main > header, main > footer", 3)
  for name in ["Levels", "Help"] {
    tab.click(name)
    expect_laid_out(tab, screen, "dialog", 1)
    expect not tab.overflows_horizontally(css("dialog, .tiles, .lessons"))
    tab.click("Close")
  }
}

// Expects the tile that has the focus, and the buttons under it, to be wholly inside Levels.
fn expect_tile_in_sight(tab: BrowserTab, screen: Screen) {
  expect_laid_out(tab, screen, ".made:focus-within button", 3)
  (frame, made) = (tab.bounding_box(css("dialog")), tab.bounding_box(css(".made:focus-within")))
  expect frame.y <= made.y and made.y + made.height <= frame.y + frame.height
}

test "after Save, the new tile and its buttons are in sight" {
  set_time_limit(120s)
  screen = each(
    Screen { width: 1280, height: 800 },
    Screen { width: 375, height: 667 },
    // In this one, the tile would just fit without any scrolling, but its buttons wouldn't.
    Screen { width: 1280, height: 850 },
    Screen { width: 320, height: 568 },
    Screen { width: 844, height: 290 },
  )
  tab = playing.start(is_still: true).tab
  tab.resize(screen.width, screen.height)
  editing.make_five_mover(tab, "Mine")
  expect_tile_in_sight(tab, screen)
  tab.click("Close")

  // The second save renames a tile that's no longer first.
  editing.open_on(tab, samples.of_level(1)).save_as("Newer")
  tab.click("Close")
  editing.make_five_mover(tab, "W".repeat(30))
  expect tab.has_text(css(".made:focus-within"), "WWW")
  expect_tile_in_sight(tab, screen)
}

test "both ways to make a level fit within the width of Levels" {
  tab = playing.start().tab
  tab.resize(320, 568)
  tab.click("Levels")
  frame = tab.bounding_box(css("dialog"))
  boxes = ["Make a level", "Make from here"].map(label => tab.bounding_box(label))
  expect boxes.all(box => frame.x <= box.x and box.x + box.width <= frame.x + frame.width)
  expect not boxes[0].overlaps(boxes[1]) and not tab.overflows_horizontally(css("dialog"))
}

test "a finger on bare sand scrolls a page that's too tall, and one on the snake still drags" {
  set_time_limit(120s)
  player = playing.start()
  player.tab.resize(360, 380)
  expect player.swipe((4, 5), (3, 3)) == 0.0 and player.moves() == "1"
  wait(2s)
  expect player.swipe((7, 6), (6, 1)) > 0.0 and player.moves() == "1"
}

test "on a page that fits, a finger can still slide from bare sand to a move" {
  player = playing.start()
  player.pick(4, 5)
  expect player.swipe((5, 6), (5, 3)) == 0.0 and player.moves() == "1"
}
