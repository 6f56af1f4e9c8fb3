// The beetles and pebbles, and how they roll when a landing shoves them all at once.
import ./hex { Hex, are_neighbors, directions }
import ./ridge { is_shoved_to }
import ./terrain { Terrain }

pub type Kind = beetle | pebble

// A beetle that's home is down a burrow, where nothing shoves it and it's in nobody's way.
pub data Thing { kind: Kind, spot: Hex, is_home: Bool = false }

pub fn Thing.is_at(self, spot: Hex) -> Bool { not @is_home and @spot == spot }

pub spec fn are_apart(things: [Thing]) -> Bool {
  every i in 0..things.size {
    every j in 0..things.size {
      i == j or things[i].is_home or not things[j].is_at(things[i].spot)
    }
  }
}

// The snake as it has just come down. `landed` has those of its segments that were in the air.
pub data Landing { body: [Hex], landed: [Hex] }

pub fn is_solid(spot: Hex, terrain: Terrain, body: [Hex]) -> Bool {
  not terrain.at(spot).is_open or body.has(spot)
}

// The thing as it would be after its shove if it were the only one, or none if it would stay put.
pub fn Thing.shoved(self, terrain: Terrain, landing: Landing) -> Thing? {
  claim if result is some(rolled) { is_shoved_to(@spot, rolled.spot, landing.landed) }
  claim every goal: Hex {
    if not @is_home and is_shoved_to(@spot, goal, landing.landed) {
      result?.spot == goal or is_barred(@spot, goal, terrain, landing.body)
    }
  }

  if @is_home { return none }
  step = try ridge.shove(@spot, landing.landed)
  spot = @spot.plus(step)
  if is_solid(spot, terrain, landing.body) { return none }
  if is_walled_off(@spot, spot, terrain, landing.body) { return none }
  Thing { kind: @kind, spot, is_home: @kind == :beetle and terrain.at(spot) == :burrow }
}

// Whether the goal is solid, or is reached by a slant that's solid on both sides.
pub spec fn is_barred(from: Hex, goal: Hex, terrain: Terrain, body: [Hex]) -> Bool {
  is_solid(goal, terrain, body)
    or (not are_neighbors(from, goal) and every between: Hex {
      if are_neighbors(from, between) and are_neighbors(between, goal) {
        is_solid(between, terrain, body)
      }
    })
}

// A slanting roll passes between two spots, and needs one of them to be clear.
fn is_walled_off(from: Hex, to: Hex, terrain: Terrain, body: [Hex]) -> Bool {
  not from.touches(to) and directions.all(step => {
    between = from.plus(step)
    not between.touches(to) or is_solid(between, terrain, body)
  })
}

// Two things that head for the same spot bump, unless both are going down a burrow.
fn bump(a: Thing, b: Thing) -> Bool { a.spot == b.spot and not (a.is_home and b.is_home) }

fn has_rival(shoved: [Thing?], index: Int, goal: Thing) -> Bool {
  for other_index, other in shoved {
    if other_index != index and other is some(rival) and bump(goal, rival) { return true }
  }

  false
}

// Returns the things, in the same order, as they are once the landing has shoved them.
pub fn rolled(things: [Thing], terrain: Terrain, landing: Landing) -> List<Thing> {
  proved require are_apart(things)
  spec goals = things.map(thing => thing.shoved(terrain, landing))
  claim result.size == things.size and are_apart(result)
  claim every i in 0..things.size { result[i] == things[i] or goals[i] == result[i] }

  // A thing that has somewhere to go is held back only by another thing.
  claim every i in 0..things.size {
    if goals[i] is some(goal) and result[i] != goal {
      has_rival(goals, i, goal) or result.any(other => other.is_at(goal.spot))
    }
  }

  shoved = things.map(thing => thing.shoved(terrain, landing))
  var now = things.list()

  // One thing may be waiting for another to roll out of its way.
  while next_to_roll(now, shoved) is some((index, goal)) { now[index] = goal }
  now
}

fn next_to_roll(now: [Thing], shoved: [Thing?]) -> (Int, Thing)? {
  for index, thing in now {
    goal = shoved[index] else continue
    if thing == goal or has_rival(shoved, index, goal) { continue }
    if not now.any(other => other.is_at(goal.spot)) { return (index, goal) }
  }

  none
}
