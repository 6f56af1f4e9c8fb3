import ./terrain { Ground }

fn spot(q: Int, r: Int) -> Hex { Hex { q, r } }
fn beetle(q: Int, r: Int) -> Thing { Thing { kind: :beetle, spot: spot(q, r) } }
fn pebble(q: Int, r: Int) -> Thing { Thing { kind: :pebble, spot: spot(q, r) } }
fn home(q: Int, r: Int) -> Thing { Thing { ..beetle(q, r), is_home: true } }

// Rolls the things on a wide patch of sand that has the given features.
fn roll(things: [Thing], landed: [Hex], features: [(Hex, Ground)] = []) -> List<Thing> {
  var terrain = Terrain {}
  for q in -4..=4 {
    for r in -4..=4 { terrain.spots[spot(q, r)] = :sand }
  }

  for (place, ground) in features { terrain.spots[place] = ground }
  rolled(things, terrain, Landing { body: landed, landed })
}

test "a beetle goes down a burrow, and a pebble sits on top of one" {
  burrow = [(spot(2, 0), Ground.burrow)]
  expect roll([beetle(1, 0)], [spot(0, 0)], features: burrow) == [home(2, 0)]
  expect roll([pebble(1, 0)], [spot(0, 0)], features: burrow) == [pebble(2, 0)]
  plugged = [beetle(1, 0), pebble(2, 0)]
  expect roll(plugged, [spot(0, 0)], features: burrow) == plugged
}

test "a beetle that's home stays there" {
  expect roll([home(1, 0)], [spot(0, 0)], features: [(spot(1, 0), :burrow)]) == [home(1, 0)]
}

test "a stone or the edge of the sand stops a roll" {
  expect roll([beetle(1, 0)], [spot(0, 0)], features: [(spot(2, 0), :stone)]) == [beetle(1, 0)]
  expect roll([beetle(4, 0)], [spot(3, 0)]) == [beetle(4, 0)]
}

test "a slanting roll gets past one stone, but not between two" {
  run = [spot(0, -1), spot(1, -1)]
  left = (spot(-1, 1), Ground.stone)
  right = (spot(0, 1), Ground.stone)
  expect roll([beetle(0, 0)], run, features: [left]) == [beetle(-1, 2)]
  expect roll([beetle(0, 0)], run, features: [left, right]) == [beetle(0, 0)]
}

test "two things that head for one spot both stay, unless they're beetles and it's a burrow" {
  landed = [spot(-2, 0), spot(2, 0)]
  burrow = [(spot(0, 0), Ground.burrow)]
  beetles = [beetle(-1, 0), beetle(1, 0)]
  mixed = [beetle(-1, 0), pebble(1, 0)]
  expect roll(beetles, landed) == beetles
  expect roll(mixed, landed, features: burrow) == mixed
  expect roll(beetles, landed, features: burrow) == [home(0, 0), home(0, 0)]
}

test "a beetle follows a pebble that rolls out of its way, whichever is listed first" {
  landed = [spot(-1, 0), spot(2, -1)]
  expect roll([beetle(0, 0), pebble(1, 0)], landed) == [beetle(1, 0), pebble(0, 1)]
  expect roll([pebble(1, 0), beetle(0, 0)], landed) == [pebble(0, 1), beetle(1, 0)]
}

test "two things that are shoved at each other don't swap" {
  facing = [beetle(0, 0), pebble(1, 0)]
  expect roll(facing, [spot(-1, 0), spot(2, 0)]) == facing
}

test "three things that are shoved round in a ring all stay" {
  ring = [beetle(0, 0), pebble(1, 0), beetle(0, 1)]
  landed = [spot(-1, 0), spot(2, -1), spot(0, 2)]
  expect roll(ring, landed) == ring
  expect roll(ring[..2], landed) == [beetle(1, 0), pebble(0, 1)]
}

test "the rule against rings knows a ring from a line that moves up" {
  ring = [beetle(0, 0), pebble(1, 0), beetle(0, 1)]
  claim have_circled(ring, [beetle(1, 0), pebble(0, 1), beetle(0, 0)], [0, 1, 2])
  claim not have_circled(ring, [beetle(1, 0), pebble(0, 1), beetle(-1, 1)], [0, 1, 2])
}

test "a thing that's walled off from a spot doesn't keep another out of it" {
  things = [beetle(0, 0), pebble(-2, 2)]
  landed = [spot(0, -1), spot(1, -1), spot(-3, 2)]
  wall = [(spot(-1, 1), Ground.stone), (spot(0, 1), Ground.outside)]
  expect roll(things, landed) == things
  expect roll(things, landed, features: wall) == [beetle(0, 0), pebble(-1, 2)]
}
