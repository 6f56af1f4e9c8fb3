// These read the numbers on the snake back from the canvas, as a person would.
import test_tabs { TestColor, css, wait }
import unicode
import ./playing { Player }
import ./point { Point, center_of }
import ./pointing { Pointing }

with test_tabs

// The digits from 1 to 8, each seven cells wide and nine tall.
const digits = """
  ..###.. .#####. .#####. ...###. .###### ..####. ####### .#####.
  .####.. ##...## ##...## ...###. .##.... .##..## .....## ##...##
  #..##.. .....## .....## ..####. .##.... ##..... ....##. ##...##
  ...##.. ....##. ....##. .##.##. ######. #####.. ....##. .#####.
  ...##.. ...##.. ..####. .#..##. ###.### ###.### ...##.. .#####.
  ...##.. ..##... .....## ##..##. .....## ##...## ..###.. ##...##
  ...##.. .##.... .....## ####### .....## ##...## ..##... ##...##
  ...##.. ##..... ##...## ....##. ##..### .##..## ..##... ##...##
  ####### ####### .#####. ....##. .#####. ..####. ..##... .#####.
  """

fn color_near(player: Player, middle: Point, x: Int, y: Int, pixels_apart: F64) -> TestColor {
  player.tab.color_at(
    css("canvas"),
    middle.x + F64(x) * pixels_apart,
    middle.y + F64(y) * pixels_apart,
  )
}

// Reads a light digit on a dark ground, which has to be upright and at least nine pixels tall.
fn digit_at(player: Player, middle: Point, pixels_apart: F64) -> Int? {
  around = [(-14, 0), (14, 0), (0, -16), (0, 16)]
  if around.any(((x, y)) => color_near(player, middle, x, y, pixels_apart).r > 60) { return none }

  var ink = List<(Int, Int)>()
  for y in -13..=13 {
    for x in -11..=11 {
      if color_near(player, middle, x, y, pixels_apart).g > 128 { ink.push((x, y)) }
    }
  }

  (xs, ys) = (ink.map(dot => dot.0).sorted(), ink.map(dot => dot.1).sorted())
  (width, height) = (xs[xs.size - 1] - xs[0] + 1, ys[ys.size - 1] - ys[0] + 1)
  expect F64(height) * pixels_apart >= 9.0 and height > width

  rows = digits.lines()
  List.filled_by(8, i => i + 1).max_by(digit => {
    var matches = 0
    for y in 0..height {
      for x in 0..width {
        cell = rows[y * 9 / height][(digit - 1) * 8 + x * 7 / width]
        if (cell == '#') == ink.has((xs[0] + x, ys[0] + y)) { matches += 1 }
      }
    }

    matches
  })
}

// The numbers that show, from the head down, each of which has to be on its own segment.
fn numbers_shown(player: Player) -> List<Int> {
  wait(300ms)
  camera = player.camera()
  var numbers = List<Int>()
  for i, spot in player.level.start().snake.segments {
    middle = camera.to_screen(center_of(spot))
    number = digit_at(player, middle, max(0.5, camera.zoom / 80.0)) else continue
    expect number == i + 1
    numbers.push(number)
  }

  numbers
}

test "the two segments that a hint names show their numbers" {
  set_time_limit(120s)
  (width, height) = each((320, 256), (427, 341))
  player = playing.start_level(18)
  player.tab.resize(width, height, pixel_ratio: 2.0)
  expect numbers_shown(player).is_empty()
  player.tab.click("Hint")
  expect player.advice() == "Flip between segments 2 and 6. Follow the glow."
  expect numbers_shown(player) == [2, 6]
}

// The numbers after "segment" or "segments" in a sentence.
fn numbers_named(sentence: Str) -> List<Int> {
  parts = unicode.lower(sentence).replace(".", " ").replace(":", " ").words().map(word => copy word)
  var numbers = List<Int>()
  for i, word in parts {
    if i < 1 or not (parts[i - 1].starts_with("segment") or parts[i - 1] == "and") { continue }
    if word.to_int() is some(number) { numbers.push(number) }
  }

  numbers
}

test "whatever the advice says, just the segments that it names show their numbers, upright" {
  set_time_limit(480s)
  (number, width, height, is_turned) = each((3, 375, 667, true), (14, 800, 560, false))
  player = playing.start_level(number)
  player.tab.resize(width, height, pixel_ratio: 2.0)
  expect player.camera().is_turned == is_turned

  // This goes along the snake, plants segment 3, goes round its moves, lets go and asks for a hint.
  keys = List.filled(11, "right") + ["enter"] + List.filled(12, "shift+right") + ["escape", "h"]
  var openings = Set<Text>(), named = Set<Int>(), refusals = 0
  for key in keys {
    player.tab.press(key)
    said = player.advice()
    expect numbers_shown(player) == numbers_named(said)
    openings.add(said.cut(' ').0)
    refusals += player.tab.count(css(".advice.refused"))
    for segment in numbers_named(said) { named.add(segment) }
  }

  expect named.size == 8 and refusals > 0
  expect ["Plant", "Segment", "Flip", "Swing"].all(word => openings.has(word))
}
