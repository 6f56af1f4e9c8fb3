// What a move would do, for showing and telling before it's made.
import ./desert { Desert, Refusal }
import ./hex { Hex }
import ./snake { Move }
import ./things { Thing }

pub data Roll { from: Hex, to: Thing }

pub data Forecast {
  move: Move,
  shape: List<Hex>,
  refusal: Refusal? = none,
  // The spots where a refused move would come down on something.
  clashes: List<Hex> = [],
  rolls: List<Roll> = [],
  // The things that the landing touches but doesn't shift.
  held: List<Thing> = [],
  reaches_shade: Bool = false,
}

pub fn of(desert: Desert, move: Move) -> Forecast {
  shape = desert.snake.shape_after(move)
  next = desert.after(move) else {
    clashes = shape.filter(spot => {
      desert.obstacle_at(spot) is not none or shape.count(other => other == spot) > 1
    })

    return Forecast { move, shape, refusal: desert.refusal_of(move), clashes }
  }

  var forecast = Forecast {
    move,
    shape,
    reaches_shade: next.is_in_shade() and not desert.is_in_shade(),
  }

  landed = next.snake.lifted_segments(move)
  for i, thing in desert.things {
    if next.things[i] != thing {
      forecast.rolls.push(Roll { from: thing.spot, to: next.things[i] })
    } else if not thing.is_home and landed.any(segment => segment.touches(thing.spot)) {
      forecast.held.push(thing)
    }
  }

  forecast
}
