// A move as it plays out: the snake flies, then things roll, and then beetles sink into burrows.
import math { pi }
import ./desert { Desert }
import ./point { center_of }
import ./pose { Figure, Joint, Pose }
import ./snake { Move }

// When each stage ends, in seconds from the start of the move.
pub const lands_at = 0.55
pub const settles_at = 1.0
pub const ends_at = 1.25

pub data Flight { before: Desert, move: Move, after: Desert, seconds: F64 = 0.0 }

pub fn Flight.has_landed(self) -> Bool { @seconds >= lands_at }

// How far the time has got from `from` to `to`, as a number from 0 to 1.
pub fn Flight.progress(self, from: F64, to: F64) -> F64 {
  ((@seconds - from) / (to - from)).clamp(0.0, 1.0)
}

pub fn Flight.pose(self) -> Pose {
  Pose {
    joints: List.filled_by(@before.snake.length(), segment => @joint(segment)),
    figures: List.filled_by(@before.things.size, index => @figure(index)),
  }
}

fn Flight.joint(self, segment: Int) -> Joint {
  from = center_of(@before.snake.segments[segment])
  to = center_of(@after.snake.segments[segment])
  if @has_landed() or not @before.snake.lifts(@move, segment) { return Joint { at: to } }

  phase = @progress(0.0, lands_at) * pi
  (part, arch) = ((1.0 - phase.cos()) / 2.0, phase.sin())
  match @move {
    :flip(_, _) => Joint {
      at: from.toward(to, part),
      height: arch * (0.4 + from.distance_to(to) / 2.5),
    }
    :swing(pivot, sixths) => {
      center = center_of(@before.snake.segments[pivot])
      angle = F64(if sixths <= 3 { sixths } else { sixths - 6 }) * pi / 3.0
      height = arch * (0.3 + 0.35 * F64((segment - pivot).abs()))
      Joint { at: center + (from - center).turned(angle * part), height }
    }
  }
}

fn Flight.figure(self, index: Int) -> Figure {
  (before, after) = (@before.things[index], @after.things[index])
  part = 1.0 - (1.0 - @progress(lands_at, settles_at)).powi(2)
  Figure {
    kind: before.kind,
    at: center_of(before.spot).toward(center_of(after.spot), part),
    tumble: if before == after { 0.0 } else { part * 2.0 * pi },
    sunk: if before.is_home {
      1.0
    } else if after.is_home {
      @progress(settles_at, ends_at)
    } else {
      0.0
    },
  }
}
