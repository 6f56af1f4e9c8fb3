// A landing pushes up a ridge of sand along its whole length. This file says which way that ridge
// shoves whatever is beside it.
import ./hex { Hex, are_neighbors, directions }

// Each landed segment that touches a spot presses it one step straight away. This is their sum.
pub spec fn total_press(spot: Hex, landed: [Hex]) -> (Int, Int) {
  (
    directions.sum(step => if is_pressed(spot, step, landed) { step.q } else { 0 }),
    directions.sum(step => if is_pressed(spot, step, landed) { step.r } else { 0 }),
  )
}

// Whether `to` is the nearest spot in the direction that `from` is pressed.
pub spec fn is_shoved_to(from: Hex, to: Hex, landed: [Hex]) -> Bool {
  (q, r) = (to.q - from.q, to.r - from.r)
  press = total_press(from, landed)
  (q % 2 != 0 or r % 2 != 0) and (press == (q, r) or press == (2 * q, 2 * r))
}

// Whether a landed segment is right behind the spot, as seen by something that takes this step.
spec fn is_pressed(spot: Hex, step: Hex, landed: [Hex]) -> Bool {
  any segment in landed {
    segment.q + step.q == spot.q and segment.r + step.r == spot.r
  }
}

// The step to the nearest spot that's directly away from the landed segments, or none if nothing
// presses this spot or the presses cancel. Beside a straight run, the step is square to the run,
// and so it passes between two neighbors.
pub fn shove(spot: Hex, landed: [Hex]) -> Hex? {
  spec press = total_press(spot, landed)
  claim (result is none) == (press == (0, 0))
  claim if result is some(step) {
    press == (step.q, step.r) or press == (2 * step.q, 2 * step.r)
  }

  claim if result is some(step) { step.q % 2 != 0 or step.r % 2 != 0 }

  // Whatever is pressed equally from both sides stays put.
  claim if is_pressed_evenly(spot, landed) { result is none }

  right = press_along(spot, directions[0], landed)
  down_right = press_along(spot, directions[1], landed)
  down_left = press_along(spot, directions[2], landed)
  (q, r) = (right - down_left, down_right + down_left)
  if q == 0 and r == 0 { return none }

  // Three segments that cup a spot press twice as hard, but nothing rolls further for that.
  if q % 2 == 0 and r % 2 == 0 { Hex { q: q / 2, r: r / 2 } } else { Hex { q, r } }
}

pub spec fn is_pressed_evenly(spot: Hex, landed: [Hex]) -> Bool {
  every segment in landed {
    if are_neighbors(segment, spot) {
      any other in landed {
        segment.q + other.q == 2 * spot.q and segment.r + other.r == 2 * spot.r
      }
    }
  }
}

pub proof fn shove_needs_uneven_press(from: Hex, to: Hex, landed: [Hex]) {
  claim if is_shoved_to(from, to, landed) {
    not is_pressed_evenly(from, landed) and any segment in landed { are_neighbors(segment, from) }
  }
}

fn press_along(spot: Hex, step: Hex, landed: [Hex]) -> Int {
  forward = if landed.has(spot.minus(step)) { 1 } else { 0 }
  backward = if landed.has(spot.plus(step)) { 1 } else { 0 }
  forward - backward
}
