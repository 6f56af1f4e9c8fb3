// These read the canvas back, and compare it with positions that were worked out by hand.
import test_tabs { TestColor, css, wait }
import ./playing { Player }
import ./pointing { Pointing }

with test_tabs

// What the color at the middle of a spot is a picture of.
fn subject_of(color: TestColor) -> Text {
  match (color.r, color.g, color.b) {
    (246, 185, 120) => "snake"
    (34, 17, 14) => "burrow"
    (195, 200, 207) => "pebble"
    (20, 86, 184) => "blue mark"
    (11, 128, 67) => "green arrow"
    (200, 16, 46) => "red cross"
    (0..=40, _, _) => "beetle"
    (r, _, b) if b > r => "shade"
    (r, g, _) if r > 230 and g > 195 => "sand"
    (180..=230, 130..=195, _) => "groove"
    else => "something else"
  }
}

fn look(player: Player, spots: [(Int, Int)]) -> List<Text> {
  wait(500ms)
  spots.map(((place, row)) => subject_of(player.color_at(place, row)))
}

test "a flip is previewed where it lands, and leaves a groove that Undo smooths away" {
  set_time_limit(120s)
  player = playing.start_level(3)
  spots = [(4, 2), (4, 6), (3, 7), (2, 8), (8, 7)]
  expect look(player, spots) == ["snake", "sand", "beetle", "burrow", "shade"]

  player.pick(7, 4)
  player.point_at(2, 4)
  expect look(player, spots) == ["snake", "blue mark", "beetle", "green arrow", "shade"]
  for place in [7, 2] {
    expect subject_of(player.color_beside(place, 4, 0.45)) == "blue mark"
  }

  player.pick(2, 4)
  wait(2s)
  expect look(player, spots) == ["sand", "snake", "sand", "burrow", "shade"]
  player.move((7, 4), (2, 4))
  expect look(player, spots) == ["snake", "groove", "sand", "burrow", "shade"]

  player.tab.click("Undo")
  player.tab.click("Undo")
  expect look(player, spots) == ["snake", "sand", "beetle", "burrow", "shade"]
}

test "the glow leads from the segment to its ring, and a swing onto a stone gets no ring" {
  player = playing.start()
  wait(500ms)
  expect is_gold(player.color_beside(4, 5, 0.45))
  player.pick(4, 5)
  wait(500ms)
  expect is_gold(player.color_beside(5, 3, 0.45)) and not is_gold(player.color_beside(4, 5, 0.45))
  expect subject_of(player.color_beside(5, 3, 0.2)) == "blue mark"

  player.pick(5, 5)
  wait(500ms)
  expect subject_of(player.color_beside(4, 4, 0.2)) == "blue mark"
  expect subject_of(player.color_beside(5, 4, 0.2)) != "blue mark"
}

fn is_gold(color: TestColor) -> Bool { color.r > 245 and color.g > 200 and color.b < 90 }

test "the sand isn't grooved until the snake comes down on it" {
  player = playing.start_level(3)
  player.tab.set_frame_rate(20)
  player.pick(7, 4)
  player.pick(2, 4)
  wait(120ms)
  expect subject_of(player.color_at(4, 6)) == "sand"
}

test "a refused move is crossed out where it would hit" {
  player = playing.start_level(6)
  expect look(player, [(4, 4)]) == ["pebble"]
  player.pick(4, 5)
  player.point_at(5, 3)
  expect look(player, [(4, 4)]) == ["red cross"]
  expect player.advice().starts_with("A pebble is in the way.")
}

test "with reduced motion, a move is over at once" {
  player = playing.start()
  player.tab.set_reduced_motion(true)
  player.pick(4, 5)
  player.pick(5, 3)
  expect player.tab.is_visible("Next level")
  expect look(player, [(4, 4), (5, 5), (4, 2)]) == ["snake", "sand", "sand"]
}

// Watches the first level's glow, at points that are too close for its ring to slip between.
fn is_stirring(player: Player) -> Bool {
  var looks = Set<List<TestColor>>()
  for _ in 0..4 {
    wait(300ms)
    looks.add(List.filled_by(6, i => player.color_beside(4, 5, 0.55 + F64(i) * 0.05)))
  }

  looks.size > 1
}

test "asking for reduced motion stills a page that's already open" {
  player = playing.start()
  player.tab.set_reduced_motion(true)
  expect not is_stirring(player)
}

test "the scenery and the moves both follow the motion setting, whatever it was at first" {
  set_time_limit(120s)
  player = playing.start()
  tab = player.tab
  was_reduced = each(true, false)
  tab.set_reduced_motion(was_reduced)
  tab.reload()
  for is_reduced in [was_reduced, not was_reduced, was_reduced] {
    tab.set_reduced_motion(is_reduced)
    expect is_stirring(player) == not is_reduced
  }

  tab.set_reduced_motion(not was_reduced)
  player.pick(4, 5)
  player.pick(5, 3)
  expect tab.is_visible("Next level") == not was_reduced
}

test "no clicks or keys upset the page" {
  set_time_limit(120s)
  player = playing.start_level(3)
  player.move((7, 4), (2, 4))
  player.tab.run_random_steps(40)
  expect player.tab.count(css("#board")) == 1
}
