// However a level is won, its card stays until the player makes a fresh press on it.
import test_tabs { BoundingBox, css, wait }
import ./choices
import ./playing { Player }
import ./point { Point }

with test_tabs

// Long enough for a move to play out, and for the card to come.
const flight_time = 1.5s

test "a key that wins presses nothing on the card, however long it's held" {
  set_time_limit(120s)
  tab = playing.start().tab
  tab.set_reduced_motion(each(true, false))
  (pick, repeats) = (each("enter", "space"), each(0, 2))
  for key in ["right", "right", "right", pick, "left", "left", "left"] { tab.press(key) }
  tab.key_down(pick)
  wait(flight_time)
  for _ in 0..repeats { tab.key_repeat(pick) }
  tab.key_up(pick)
  expect tab.texts(css("h2")) == ["1. First Shade", "Shade in 1 move"]

  tab.press(pick)
  expect tab.texts(css("h2")) == ["2. The Flip"]
}

// Follows the route by touch or with the mouse, and returns the place that it picked last.
fn win(player: Player, is_touch: Bool) -> Point {
  var desert = player.level.start(), at = Point {}
  for move in player.level.route {
    for planted in [none, some(choices.pins_of(move)[0])] {
      at = player.lead_to(move, desert, planted)
      if is_touch {
        player.tab.finger_down(css("canvas"), at.x, at.y)
        player.tab.finger_up()
      } else {
        player.tab.point_at(css("canvas"), at.x, at.y)
        player.tab.pointer_down()
        player.tab.pointer_up()
      }
    }

    desert = desert.after(move) else panic("a move was refused")
  }

  at
}

test "a tap or a click that wins doesn't press whichever button appears under it" {
  set_time_limit(120s)
  (number, button) = each((3, "Play again"), (14, "Next level"))
  player = playing.start_level(number, is_still: true)
  tab = player.tab
  tab.resize(320, 568)
  at = win(player, each(true, false))
  wait(flight_time)
  expect tab.count(css(".victory")) == 1

  board = tab.bounding_box(css("canvas"))
  picked = BoundingBox { x: board.x + at.x, y: board.y + at.y, width: 1.0, height: 1.0 }
  expect tab.bounding_box(button).overlaps(picked)
  tab.tap(button)
  expect player.moves() == "0"
}
