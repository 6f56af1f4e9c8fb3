// One moment in a puzzle, and the step from each moment to the next.
import ./hex { Hex, are_neighbors }
import ./ridge { is_pressed_evenly, is_shoved_to }
import ./snake { Move, Snake, has_moved, is_lifted, overlaps }
import ./terrain { Terrain }
import ./things { Landing, Thing, are_apart, has_rolled, have_circled, have_swapped }

// Why a move can't be made.
pub type Refusal = nothing_moves | on_itself | off_the_sand | on_a_stone | on_a_beetle | on_a_pebble

pub type Desert {
  pub readonly terrain: Frozen<Terrain>,
  pub readonly snake: Snake,
  pub readonly things: List<Thing>,
}
  claim every segment in @snake.segments { @terrain.at(segment).is_open }
  claim every thing in @things { is_well_placed(thing, @terrain.value, @snake) }
  claim are_apart(@things)

fn is_well_placed(thing: Thing, terrain: Terrain, snake: Snake) -> Bool {
  thing.is_home == (thing.kind == :beetle and terrain.at(thing.spot) == :burrow)
    and (thing.is_home or not things.is_solid(thing.spot, terrain, snake.segments))
}

// Returns none if something is where it can't be.
pub fn Desert.of(take terrain: Terrain, take snake: Snake, take placed: List<Thing>) -> Desert? {
  if not snake.segments.all(segment => terrain.at(segment).is_open) { return none }
  if not placed.all(thing => is_well_placed(thing, terrain, snake)) { return none }
  if overlaps(placed.map(thing => thing.spot)) { return none }
  Desert { terrain: Frozen.of(terrain), snake, things: placed }
}

pub fn Desert.beetle_count(self) -> Int { @things.count(thing => thing.kind == :beetle) }
pub fn Desert.beetles_home(self) -> Int { @things.count(thing => thing.is_home) }
pub fn Desert.is_in_shade(self) -> Bool { @terrain.at(@snake.head()) == :shade }

pub fn Desert.is_won(self) -> Bool {
  claim result
    == (@terrain.at(@snake.segments[0]) == :shade
      and every thing in @things { thing.kind == :pebble or @terrain.at(thing.spot) == :burrow })

  @is_in_shade() and @things.all(thing => thing.kind == :pebble or thing.is_home)
}

// What would stop a segment from coming down here, apart from the snake itself.
pub fn Desert.obstacle_at(self, spot: Hex) -> Refusal? {
  match @terrain.at(spot) {
    :outside => :off_the_sand
    :stone => :on_a_stone
    else => {
      thing = try @things.first_where(thing => thing.is_at(spot))
      if thing.kind == :beetle { :on_a_beetle } else { :on_a_pebble }
    }
  }
}

// Only the spots where the snake comes down matter, and never the ones that it passes over.
pub fn Desert.refusal_of(self, move: Move) -> Refusal? {
  claim (result is none) == (@snake.can_try(move) and has_room(self, @snake.shape_after(move)))
  claim if move is :swing(_, 0) { result == :nothing_moves }
  claim if @snake.can_try(move) and result is some(refusal) {
    is_true_of(refusal, self, @snake.shape_after(move))
  }

  if not @snake.can_try(move) { return :nothing_moves }
  shape = @snake.shape_after(move)
  if shape == @snake.segments { return :nothing_moves }
  if overlaps(shape) { return :on_itself }
  for spot in shape {
    if @obstacle_at(spot) is some(refusal) { return refusal }
  }

  none
}

// Returns none if the move is refused.
pub fn Desert.after(self, move: Move) -> Desert? {
  // The other claims are about calls that return. Only a coordinate that overflows can stop one.
  claim terminates
  claim never panics except [Hex.plus, Hex.minus, Hex.touches, Hex.turned, Hex.mirrored]

  claim (result is not none) == (@snake.can_try(move) and has_room(self, @snake.shape_after(move)))
  claim if result is some(next) {
    identical(next.terrain, @terrain)
      and next.things.size == @things.size
      and next.snake.segments == @snake.shape_after(move)
      and next.snake.segments.size == @snake.segments.size
      and has_moved(@snake.segments, move, next.snake.segments)
      and every i in 0..@snake.segments.size {
        is_lifted(@snake.segments.size, move, i) or next.snake.segments[i] == @snake.segments[i]
      }
  }

  claim if result is some(next) {
    every i in 0..@things.size {
      obeys_ridge(@things[i], next.things[i], next.snake.lifted_segments(move))
    }
  }

  claim if result is some(next) {
    every i in 0..@things.size {
      has_rolled(@things, next.things, i, @terrain.value, Landing {
        body: next.snake.segments,
        landed: next.snake.lifted_segments(move),
      })
    }
  }

  claim if result is some(next) { not have_swapped(@things, next.things) }
  claim if result is some(next) {
    every group: List<Int> { not have_circled(@things, next.things, group) }
  }

  if @refusal_of(move) is not none { return none }
  moved = try @snake.moved(move)
  landed = moved.lifted_segments(move)
  rolled = things.rolled(@things, @terrain.value, Landing { body: moved.segments, landed })

  // Whatever rolled was shoved, and so was touched unevenly. Without this, the search is long.
  prove every i in 0..@things.size { obeys_ridge(@things[i], rolled[i], landed) } by {
    ridge.shove_needs_uneven_press(@things[i].spot, rolled[i].spot, landed)
  }

  Desert { terrain: @terrain, snake: moved, things: rolled }
}

// A search that tries each of `Snake.moves` misses nothing that a player could do.
pub proof fn every_allowed_move_is_listed(desert: Desert, move: Move) {
  claim if desert.after(move) is not none { desert.snake.moves().has(move) }
}

// Nothing here mentions the spots that the snake passes over, so they can't matter.
spec fn has_room(desert: Desert, shape: [Hex]) -> Bool {
  shape != desert.snake.segments and not overlaps(shape) and every spot in shape {
    desert.terrain.at(spot).is_open
      and every thing in desert.things { thing.is_home or thing.spot != spot }
  }
}

spec fn is_true_of(refusal: Refusal, desert: Desert, shape: [Hex]) -> Bool {
  match refusal {
    :nothing_moves => shape == desert.snake.segments
    :on_itself => overlaps(shape)
    :off_the_sand => any spot in shape { desert.terrain.at(spot) == :outside }
    :on_a_stone => any spot in shape { desert.terrain.at(spot) == :stone }
    :on_a_beetle => any spot in shape { desert.things.has(Thing { kind: :beetle, spot }) }
    :on_a_pebble => any spot in shape { desert.things.has(Thing { kind: :pebble, spot }) }
  }
}

// A thing stays put unless a segment lands beside it, and stays put if it's pressed evenly. If it
// does move, it goes exactly the way that it was pressed.
spec fn obeys_ridge(before: Thing, after: Thing, landed: [Hex]) -> Bool {
  is_touched = any segment in landed { are_neighbors(segment, before.spot) }
  after == before
    or (is_touched
      and not is_pressed_evenly(before.spot, landed)
      and not before.is_home
      and after.kind == before.kind
      and is_shoved_to(before.spot, after.spot, landed))
}
