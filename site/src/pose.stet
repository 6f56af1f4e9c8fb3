// Where everything appears at one instant, which may be partway through a move.
import ./desert { Desert }
import ./hex { Hex }
import ./point { Point, center_of }
import ./things { Kind }

pub data Joint { at: Point, height: F64 = 0.0 }

// `tumble` is how far it has turned as it rolls, and `sunk` runs from 0 to 1 as it goes down a
// burrow.
pub data Figure { kind: Kind, at: Point, tumble: F64 = 0.0, sunk: F64 = 0.0 }

pub data Pose { joints: List<Joint>, figures: List<Figure> }

pub fn at_rest(desert: Desert) -> Pose {
  Pose {
    joints: desert.snake.segments.map(spot => Joint { at: center_of(spot) }),
    figures: desert.things.map(thing => Figure {
      kind: thing.kind,
      at: center_of(thing.spot),
      sunk: if thing.is_home { 1.0 } else { 0.0 },
    }),
  }
}

// A place on the smooth curve through the joints, where joint i is at `along` = i. The curve runs
// on in a straight line past each end.
pub fn on_curve(joints: [Joint], along: F64) -> Joint {
  index = along.floor().to_int_clamped(-1, joints.size - 1)
  t = along - F64(index)
  weights = [
    t * (t * (2.0 - t) - 1.0) / 2.0,
    (t * t * (3.0 * t - 5.0) + 2.0) / 2.0,
    t * (t * (4.0 - 3.0 * t) + 1.0) / 2.0,
    t * t * (t - 1.0) / 2.0,
  ]
  var sum = Joint { at: Point {} }
  for i, weight in weights {
    joint = extended(joints, index - 1 + i)
    sum.at += joint.at * weight
    sum.height += joint.height * weight
  }

  Joint { at: sum.at, height: max(sum.height, 0.0) }
}

pub const points_per_segment = 8

// Points along the curve of a snake that lies on these spots, from one segment to another.
pub fn curve_through(spots: [Hex], first: Int, last: Int) -> List<Point> {
  joints = spots.map(spot => Joint { at: center_of(spot) })
  List.filled_by((last - first) * points_per_segment + 1, i => {
    on_curve(joints, F64(first) + F64(i) / F64(points_per_segment)).at
  })
}

fn extended(joints: [Joint], index: Int) -> Joint {
  nearest = index.clamp(0, joints.size - 1)
  if nearest == index { return joints[index] }
  (end, inner) = (joints[nearest], joints[if index < 0 { 1 } else { nearest - 1 }])
  Joint { at: end.at + (end.at - inner.at) * F64((index - nearest).abs()), height: end.height }
}
