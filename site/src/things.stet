// The beetles and pebbles, and how they roll when a landing shoves them all at once.
import ./hex { Hex, are_neighbors, directions }
import ./ridge { is_shoved_to }
import ./terrain { Terrain }

pub type Kind = beetle | pebble

// A beetle that's home is down a burrow, where nothing shoves it and it's in nobody's way.
pub data Thing { kind: Kind, spot: Hex, is_home: Bool = false }

pub fn Thing.is_at(self, spot: Hex) -> Bool { not @is_home and @spot == spot }

pub spec fn are_apart(things: [Thing]) -> Bool {
  every i in 0..things.size {
    every j in 0..things.size {
      i == j or things[i].is_home or not things[j].is_at(things[i].spot)
    }
  }
}

// The snake as it has just come down. `landed` has those of its segments that were in the air.
pub data Landing { body: [Hex], landed: [Hex] }

pub fn is_solid(spot: Hex, terrain: Terrain, body: [Hex]) -> Bool {
  claim result == (terrain.spots.get(spot) is none | some(:outside | :stone) or body.has(spot))

  not terrain.at(spot).is_open or body.has(spot)
}

// The thing as it would be after its shove if it were the only one, or none if it would stay put.
pub fn Thing.shoved(self, terrain: Terrain, landing: Landing) -> Thing? {
  claim every goal: Hex {
    (result?.spot == goal) == heads_for(self, goal, terrain, landing)
  }

  claim if result is some(rolled) {
    rolled.kind == @kind and rolled.is_home == takes_home(rolled.spot, self, terrain)
  }

  if @is_home { return none }
  step = try ridge.shove(@spot, landing.landed)
  spot = @spot.plus(step)
  if is_solid(spot, terrain, landing.body) { return none }
  if is_walled_off(@spot, spot, terrain, landing.body) { return none }
  Thing { kind: @kind, spot, is_home: @kind == :beetle and terrain.at(spot) == :burrow }
}

// Whether the thing is shoved to the goal, with nothing solid in its way.
pub spec fn heads_for(thing: Thing, goal: Hex, terrain: Terrain, landing: Landing) -> Bool {
  opaque

  not thing.is_home
    and is_shoved_to(thing.spot, goal, landing.landed)
    and not is_barred(thing.spot, goal, terrain, landing.body)
}

spec fn takes_home(spot: Hex, thing: Thing, terrain: Terrain) -> Bool {
  thing.kind == :beetle and terrain.at(spot) == :burrow
}

// Whether the goal is solid, or is reached by a slant that's solid on both sides.
spec fn is_barred(from: Hex, goal: Hex, terrain: Terrain, body: [Hex]) -> Bool {
  is_solid(goal, terrain, body)
    or (not are_neighbors(from, goal) and every between: Hex {
      if are_neighbors(from, between) and are_neighbors(between, goal) {
        is_solid(between, terrain, body)
      }
    })
}

// A slanting roll passes between two spots, and needs one of them to be clear.
fn is_walled_off(from: Hex, to: Hex, terrain: Terrain, body: [Hex]) -> Bool {
  not from.touches(to) and directions.all(step => {
    between = from.plus(step)
    not between.touches(to) or is_solid(between, terrain, body)
  })
}

// Two things that head for the same spot bump, unless both are going down a burrow.
fn bump(a: Thing, b: Thing) -> Bool { a.spot == b.spot and not (a.is_home and b.is_home) }

fn has_rival(shoved: [Thing?], index: Int, goal: Thing) -> Bool {
  for other_index, other in shoved {
    if other_index != index and other is some(rival) and bump(goal, rival) { return true }
  }

  false
}

// A thing gets to the spot that it heads for exactly when no other contests that spot or is left on
// it. In any other case it stays as it was.
pub spec fn has_rolled(
  before: [Thing],
  after: [Thing],
  index: Int,
  terrain: Terrain,
  landing: Landing,
) -> Bool {
  opaque

  (was, now) = (before[index], after[index])
  (now == was or (now.kind == was.kind and heads_for(was, now.spot, terrain, landing)))
    and every goal: Hex {
      if heads_for(was, goal, terrain, landing) {
        is_taken = any other in 0..after.size { other != index and after[other].is_at(goal) }
        (now.spot == goal) == not (is_taken or is_contested(before, index, goal, terrain, landing))
      }
    }
}

// Whether another thing heads for the goal too, and they aren't two beetles with a burrow to share.
spec fn is_contested(
  things: [Thing],
  index: Int,
  goal: Hex,
  terrain: Terrain,
  landing: Landing,
) -> Bool {
  any other in 0..things.size {
    other != index
      and heads_for(things[other], goal, terrain, landing)
      and not (takes_home(goal, things[index], terrain)
        and takes_home(goal, things[other], terrain))
  }
}

// Whether two things have passed through each other.
pub spec fn have_swapped(before: [Thing], after: [Thing]) -> Bool {
  any i in 0..before.size {
    any j in 0..before.size {
      before[i].spot != before[j].spot
        and after[i].spot == before[j].spot
        and after[j].spot == before[i].spot
    }
  }
}

// Whether the things in this group have gone round in a ring, each into a spot that another left.
pub spec fn have_circled(before: [Thing], after: [Thing], group: [Int]) -> Bool {
  group.size > 0 and every i in group {
    0 <= i < before.size
      and after[i].spot != before[i].spot
      and any j in group { 0 <= j < before.size and after[j].spot == before[i].spot }
  }
}

// Returns the things, in the same order, as they are once the landing has shoved them.
pub fn rolled(things: [Thing], terrain: Terrain, landing: Landing) -> List<Thing> {
  proved require are_apart(things)
  claim result.size == things.size and are_apart(result)
  claim every i in 0..things.size { has_rolled(things, result, i, terrain, landing) }
  claim every i in 0..things.size {
    result[i] == things[i] or result[i].is_home == takes_home(result[i].spot, things[i], terrain)
  }

  claim not have_swapped(things, result)
  claim every group: List<Int> { not have_circled(things, result, group) }

  shoved = things.map(thing => thing.shoved(terrain, landing))
  var now = things.list()

  // One thing may be waiting for another to roll out of its way.
  while next_to_roll(now, shoved) is some((index, goal)) {
    decreases range_list(0, now.size).count(i => shoved[i] != now[i])
    invariant now.size == things.size and are_apart(now)
    invariant every i in 0..things.size {
      now[i] == things[i]
        or (shoved[i] == now[i]
          and not has_rival(shoved, i, now[i])
          and every j in 0..things.size { j == i or not now[j].is_at(now[i].spot) })
    }

    invariant not have_swapped(things, now)
    invariant every group: List<Int> { not have_circled(things, now, group) }

    spec earlier = now
    now[index] = goal
    proof count_differs_at(
      range_list(0, now.size),
      index,
      i => shoved[i] != earlier[i],
      i => shoved[i] != now[i],
    )
  }

  now
}

fn next_to_roll(now: [Thing], shoved: [Thing?]) -> (Int, Thing)? {
  for index, thing in now {
    goal = shoved[index] else continue
    if thing == goal or has_rival(shoved, index, goal) { continue }
    if not now.any(other => other.is_at(goal.spot)) { return (index, goal) }
  }

  none
}
