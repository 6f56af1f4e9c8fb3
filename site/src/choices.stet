// What the player can pick on the board, and where each choice is.
import ./desert { Desert }
import ./hex { Hex }
import ./point { Point, center_of, pointer_reach }
import ./snake { Move }

pub type Choice = plant(segment: Int) | unplant | make(Move)

pub data Target { choice: Choice, at: Point }

// With nothing planted, every segment is a target. With one planted, the others are the far ends of
// flips, and each place where the free end's tip would come down is a swing.
pub fn targets(desert: Desert, planted: Int?) -> List<Target> {
  // Every move that's allowed is on offer, once any of its pins is planted.
  claim every move: Move {
    if is_planted_for(move, planted) and is_allowed(desert, move) { offers(result, move) }
  }

  claim every target in result { is_fitting(target.choice, desert, planted) }

  // Every segment can be planted, so there's a way to every allowed move from a fresh board.
  claim if planted is none {
    result.size == desert.snake.segments.size
      and every segment, target in result { target.choice == :plant(segment) }
  }

  var all = List<Target>()
  for segment, spot in desert.snake.segments {
    invariant every front: Int {
      every back: Int {
        flip = Move.flip(front, back)
        if ((planted == front and back < segment) or (planted == back and front < segment))
            and is_allowed(desert, flip) {
          offers(all, flip)
        }
      }
    }

    all.push(Target { choice: choice_on(desert, planted, segment), at: center_of(spot) })
  }

  pivot = planted else return all
  for angle in 1..6 {
    invariant every move: Move {
      if is_planted_for(move, planted)
          and is_allowed(desert, move)
          and not (move is :swing(_, turn) and turn >= angle) {
        offers(all, move)
      }
    }

    if swing_target(desert, pivot, :swing(pivot, angle)) is some(target) { all.push(target) }
  }

  all
}

spec fn is_allowed(desert: Desert, move: Move) -> Bool {
  desert.refusal_of(move) returns _ and desert.refusal_of(move) is none
}

spec fn offers(all: [Target], move: Move) -> Bool {
  any target in all { target.choice == :make(move) }
}

spec fn is_planted_for(move: Move, planted: Int?) -> Bool {
  match move {
    :flip(front, back) => planted == front or planted == back
    :swing(pivot, _) => planted == pivot
  }
}

// A move is only on offer if it keeps the planted segment down, and has a shape to preview.
spec fn is_fitting(choice: Choice, desert: Desert, planted: Int?) -> Bool {
  if choice is :make(move) { is_planted_for(move, planted) and desert.snake.can_try(move) }
}

// If there's no loop between the two segments, picking the second plants it in place of the first.
fn choice_on(desert: Desert, planted: Int?, segment: Int) -> Choice {
  first = planted else return :plant(segment)
  if first == segment { return :unplant }
  flip = Move.flip(min(first, segment), max(first, segment))
  if desert.refusal_of(flip) == :nothing_moves { :plant(segment) } else { :make(flip) }
}

fn swing_target(desert: Desert, pivot: Int, swing: Move) -> Target? {
  claim if result is some(target) {
    target.choice == :make(swing) and desert.snake.can_try(swing)
  }

  claim if is_allowed(desert, swing) { result is not none }

  snake = desert.snake
  if not snake.can_try(swing) { return none }
  tip = snake.shape_after(swing)[if snake.lifts(swing, 0) { 0 } else { snake.length() - 1 }]
  if desert.terrain.at(tip) == :outside { return none }
  if not snake.segments.has(tip) { return Target { choice: :make(swing), at: center_of(tip) } }
  if desert.refusal_of(swing) is not none { return none }

  // A curled end can swing to where one of its own segments is now. That segment is a target too,
  // so this one stands off to the outside of the curl.
  Target { choice: :make(swing), at: beyond(tip, snake.segments[pivot]) }
}

fn beyond(spot: Hex, from: Hex) -> Point {
  away = center_of(spot) - center_of(from)
  center_of(spot) + away * (0.45 / away.length())
}

pub fn choice_at(all: [Target], pointer: Point) -> Choice? {
  nearest = try all.min_by(target => target.at.distance_to(pointer).ordered_bits())
  if nearest.at.distance_to(pointer) <= pointer_reach { nearest.choice } else { none }
}

// The segments that stay planted while the move is made.
pub fn pins_of(move: Move) -> List<Int> {
  match move {
    :flip(front, back) => [front, back]
    :swing(pivot, _) => [pivot]
  }
}

// Where to pick next so as to make this move. If the wrong segment is planted, that's the one to
// let go.
pub fn lead_to(move: Move, all: [Target]) -> Point? {
  for wanted in [Choice.make(move), Choice.unplant, Choice.plant(pins_of(move)[0])] {
    if all.first_where(target => target.choice == wanted) is some(target) { return target.at }
  }

  none
}

// The choice after `current`, or before it, for the arrow keys. Moves that are refused are skipped,
// unless they're asked for.
pub fn neighbor_of(
  current: Choice?,
  all: [Target],
  desert: Desert,
  is_forward: Bool,
  with_refused: Bool = false,
) -> Choice? {
  var ring = all.map(target => target.choice)
  if not is_forward { ring.reverse() }
  next = ring.find_where(choice => choice == current).map(index => index + 1) else 0
  (ring[next..] + ring[..next]).first_where(choice => {
    with_refused or not (choice is :make(move) and desert.refusal_of(move) is not none)
  })
}
