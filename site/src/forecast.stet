// What a move would do, for showing and telling before it's made.
import ./desert { Desert, Refusal }
import ./hex { Hex, are_neighbors }
import ./snake { Move }
import ./things { Thing }

pub data Roll { from: Hex, to: Thing }

pub data Forecast {
  move: Move,
  shape: List<Hex>,
  refusal: Refusal? = none,
  // The spots where a refused move would come down on something.
  clashes: List<Hex> = [],
  rolls: List<Roll> = [],
  // The things that the landing touches but doesn't shift.
  held: List<Thing> = [],
  reaches_shade: Bool = false,
}

pub fn of(desert: Desert, move: Move) -> Forecast {
  require desert.snake.can_try(move)
  claim result.move == move and result.refusal == desert.refusal_of(move)
  claim match desert.after(move) {
    some(next) => result.foretells(desert, next)
    none => result.warns_off()
  }

  shape = desert.snake.shape_after(move)
  next = desert.after(move) else {
    clashes = shape.filter(spot => {
      desert.obstacle_at(spot) is not none or shape.count(other => other == spot) > 1
    })

    return Forecast { move, shape, refusal: desert.refusal_of(move), clashes }
  }

  var forecast = Forecast {
    move,
    shape,
    reaches_shade: next.is_in_shade() and not desert.is_in_shade(),
  }

  landed = next.snake.lifted_segments(move)
  for i, thing in desert.things {
    invariant forecast.has_rolls_of(desert, next, i)
    invariant forecast.has_held_of(desert, next, i)

    if next.things[i] != thing {
      forecast.rolls.push(Roll { from: thing.spot, to: next.things[i] })
    } else if not thing.is_home and landed.any(segment => segment.touches(thing.spot)) {
      forecast.held.push(thing)
    }
  }

  forecast
}

// The preview has the shape that the snake then takes, and shows all that happens and nothing else.
spec fn Forecast.foretells(self, before: Desert, after: Desert) -> Bool {
  @refusal is none
    and @clashes.is_empty()
    and @shape == after.snake.segments
    and @has_rolls_of(before, after, before.things.size)
    and @has_held_of(before, after, before.things.size)
    and @reaches_shade
      == (after.terrain.at(after.snake.segments[0]) == :shade
        and before.terrain.at(before.snake.segments[0]) != :shade)
}

// Of the first `count` things, each that moves has one roll, and there are no others.
spec fn Forecast.has_rolls_of(self, before: Desert, after: Desert, count: Int) -> Bool {
  @rolls == range_list(0, count)
    .filter(i => after.things[i] != before.things[i])
    .map(i => Roll { from: before.things[i].spot, to: after.things[i] })
}

spec fn Forecast.has_held_of(self, before: Desert, after: Desert, count: Int) -> Bool {
  landed = after.snake.lifted_segments(@move)
  @held == range_list(0, count)
    .filter(i => is_held(before.things[i], after.things[i], landed))
    .map(i => before.things[i])
}

spec fn is_held(before: Thing, after: Thing, landed: [Hex]) -> Bool {
  after == before
    and not before.is_home
    and any segment in landed { are_neighbors(segment, before.spot) }
}

// A refused move says so, and promises nothing.
spec fn Forecast.warns_off(self) -> Bool {
  @refusal is not none and @rolls.is_empty() and @held.is_empty() and not @reaches_shade
}
