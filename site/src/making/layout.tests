import time { Date }
import ../things { Thing }
import ./samples { of_level, put, spot_of }

test "any level or dune is copied exactly, and its code reads back" (date: Date) {
  for level in levels + [daily.level_for(date)] {
    layout = Layout.from_sketch(level.sketch) else panic("that level has no layout")
    expect layout.start() == level.start()
    expect Layout.from_code(layout.code()) == layout
  }
}

expect of_level(1).code() == "ssosss-sssbhhs-sssshhss-65ssxss-ss4321ss-ssssssx"

test "the lengths of a code's rows say which clearing it's in" {
  shapes = outlines.map(outline => outline.map(spot => spot.r))
  expect Set.of(shapes).size == outlines.size
}

test "a piece replaces what was there, except that a pebble sits on a burrow" {
  (first, second) = (Piece.all[each(0..7)], Piece.all[each(0..6)])
  layout = put(put(of_level(1), first, 1, 1), second, 1, 1)
  sits = second == :pebble and first is :burrow | :pebble_on_burrow
  letter = if sits { 'q' } else { "sxhobp"[Int(second)] }
  expect layout.code() == "{Char(letter)}{of_level(1).code()[1..]}"
}

test "no piece goes under the snake" {
  layout = of_level(1)
  expect layout.snake.segments.all(spot => layout.with_piece(:stone, spot) is none)
}

test "each pick for a snake is refused for its own reason" {
  layout = of_level(1)
  row = List.filled_by(8, i => spot_of(layout, i + 1, 5))
  expect every i in 0..8 { layout.objection_to(row[..i], row[i]) is none }
  expect layout.objection_to(row, spot_of(layout, 7, 4)) == :too_long
  expect layout.objection_to(row[..2], row[0]) == :repeated
  expect layout.objection_to(row[..2], row[3]) == :apart
  for (place, line) in [(3, 1), (4, 2), (5, 2), (5, 4)] {
    expect layout.objection_to([], spot_of(layout, place, line)) == :not_bare
  }

  expect layout.with_snake(row[..3]) is none
  expect layout.with_snake(row[..4])?.code() == "ssosss-sssbhhs-sssshhss-ssssxss-1234ssss-ssssssx"
}

test "whatever is edited, the layout can be played, and its code reads back" (
  number: u8,
  edits: List<(Piece, u8)>,
  steps: List<u8>,
) {
  var layout = of_level(Int(number) % 18 + 1), picked = List<Hex>()
  spots = layout.pieces.keys()
  for (piece, index) in edits {
    if layout.with_piece(piece, spots[Int(index) % spots.size]) is some(next) { layout = next }
  }

  for step in steps {
    open = spots.filter(spot => layout.objection_to(picked, spot) is none)
    if not open.is_empty() { picked.push(open[Int(step) % open.size]) }
  }

  expect (layout.with_snake(picked) is not none) == (picked.size >= 4)
  if layout.with_snake(picked) is some(next) { layout = next }
  expect layout.start().snake == layout.snake and layout.start().terrain.spots.keys() == spots
  expect Layout.from_code(layout.code()) == layout
}

test "a code that the editor couldn't have made isn't read" {
  code = of_level(1).code()
  for (good, bad) in [
    ("ssosss-", ""),
    ("ssosss-", "ssossss-"),
    ("ssosss-s", "ssossss-"),
    ("ssosss-", "ssosss--"),
    ("ssosss", "ss.sss"),
    ("ssosss", "ssosé"),
    ("ssosss", "1sosss"),
    ("65ssxss-ss4", "ssssxss-sss"),
    ("65", "75"),
    ("4321", "4312"),
    ("sssshhss-65", "789shhss-65"),
  ] {
    expect code.contains(good) and Layout.from_code(code.replace(good, bad)) is none
  }

  expect Layout.from_code("") is none
}

test "a position leaves out the beetles that are home, and keeps their burrows" {
  desert = levels[2].start().after(:flip(0, 7)) else panic("the flip was refused")
  expect desert.beetles_home() == 3 and not has_covered_ground(desert)
  expect Layout.of(desert).code()
    == "sssssss-ssssssss-sssssssss-s8sxxs1s-os7sss2so-ss6543sh-ssssssshh-sosssssh"
}

test "covered shade and burrows become sand, apart from a burrow under a pebble" {
  (mark, ground) = (each('1', '4', 'b', 'p'), each(Ground.shade, Ground.burrow))
  bare = sketch.read("1 2 3 4 b p ~ O") else panic("the sketch is wrong")
  var terrain = copy bare.terrain.value
  terrain.spots[Hex { q: "1234bp".find(u8(mark)) else panic("there's no such mark") }] = ground
  goes_home = mark == 'b' and ground == :burrow
  things = bare.things.map(was => Thing { ..was, is_home: goes_home and was.kind == :beetle })
  desert = Desert.of(terrain, bare.snake, things) else panic("that isn't a position")
  (drawn, is_covered) = match (mark, ground) {
    ('b', :burrow) => ("1 2 3 4 O p ~ O", false)
    ('p', :burrow) => ("1 2 3 4 b P ~ O", false)
    else => ("1 2 3 4 b p ~ O", true)
  }

  expect Layout.of(desert).sketch() == drawn and has_covered_ground(desert) == is_covered
}

test "any position in a level or a dune makes a layout that can be played and shared" (
  date: Date,
  number: u8,
  choices: List<u8>,
) {
  level = levels.get(Int(number) % 19) else daily.level_for(date)
  var desert = level.start()
  expect Layout.of(desert) == Layout.from_sketch(level.sketch)
  for choice in choices {
    allowed = desert.snake.moves().filter_map(move => desert.after(move))
    if allowed.is_empty() { break }
    desert = allowed[Int(choice) % allowed.size]

    layout = Layout.of(desert)
    (start, out) = (layout.start(), desert.things.filter(thing => not thing.is_home))
    expect start.snake == desert.snake
    expect start.things == out.sorted_by(thing => (thing.spot.r, thing.spot.q))
    expect has_covered_ground(desert) == (start.terrain != desert.terrain)
    expect Layout.from_code(layout.code()) == layout
  }
}
