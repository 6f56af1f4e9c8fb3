import math { tau }
import random
import test_tabs { css }
import ./choices
import ./playing { Player }
import ./point { center_of, polar }
import ./pointing { Pointing }

with test_tabs

// Presses and lets go, with a hand that isn't quite steady.
fn shaky_pick(player: Player, at: Point, slip: Point, is_touch: Bool) {
  (tab, board, end) = (player.tab, css("canvas"), at + slip)
  if is_touch {
    tab.finger_down(board, at.x, at.y)
    tab.finger_move(board, end.x, end.y)
    tab.finger_up()
  } else {
    tab.pointer_down()
    tab.point_at(board, end.x, end.y)
    tab.pointer_up()
  }
}

// The places are drawn from around the edges of the segments, where one choice meets another.
test "a click or a tap does just what pointing there said that it would" {
  set_time_limit(240s)
  (number, is_touch, count) = each((3, false, 40), (9, true, 15))
  player = playing.start_level(number, is_still: true)
  (camera, segments) = (player.camera(), player.level.start().snake.segments)
  var rng = random.new(number), plants = 0, moves = 0
  for _ in 0..count {
    middle = center_of(segments[rng.below(segments.size)])
    at = camera.to_screen(middle + polar(0.45 + rng.float() * 0.15, rng.float() * tau))
    player.tab.point_at(css("canvas"), at.x, at.y)
    said = player.advice()
    shaky_pick(player, at, polar(rng.float() * 6.0, rng.float() * tau), is_touch)

    is_move = said.starts_with("Swing the") or said.starts_with("Flip between")
    expect player.moves() == if is_move { "1" } else { "0" }
    if is_move {
      moves += 1
      player.tab.press("z")
    } else if said.strip_prefix("Plant segment ") is some(rest) {
      plants += 1
      expect player.advice().starts_with("Segment {rest.cut(' ').0} is planted.")
    }
  }

  expect plants >= count / 5 and moves >= count / 5
}

test "the keys bring up all that the pointer can, whether it's allowed or refused" {
  set_time_limit(120s)
  (number, pin) = each((3, 1), (6, 2), (11, 4))
  player = playing.start_level(number)
  tab = player.tab
  tab.press("right")
  for _ in 0..pin { tab.press("right") }
  tab.press("enter")

  targets = choices.targets(player.level.start(), pin)
  var by_keys = List<Text>(), by_pointer = List<Text>()
  key = each("shift+right", "shift+left")
  for _ in targets {
    tab.press(key)
    by_keys.push(player.advice())
  }

  camera = player.camera()
  for target in targets {
    at = camera.to_screen(target.at)
    tab.point_at(css("canvas"), at.x, at.y)
    by_pointer.push(player.advice())
  }

  expect by_keys.sorted() == by_pointer.sorted()
}
