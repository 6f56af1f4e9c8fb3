// The snake, and the two ways in which it moves. Nothing here knows what lies on the ground.
import json { Json }
import ./hex { Hex, Sixths, are_neighbors, is_heading, runs_along }

// Segments are numbered from 0, which is the head.
pub type Move =
  // Two segments stay planted, and the stretch between them flips across.
  | flip(front: Int, back: Int)
  // One segment stays planted, and the nearer end of the snake swings around it.
  | swing(pivot: Int, angle: Sixths)

pub Move is Json

// Other files can't write `segments`, so every snake anywhere is in one piece and off itself.
pub type Snake { pub readonly segments: List<Hex> }
  claim @segments.size >= 2
  claim is_connected(@segments)
  claim not overlaps(@segments)

pub spec fn is_connected(segments: [Hex]) -> Bool {
  every i in 1..segments.size { are_neighbors(segments[i - 1], segments[i]) }
}

pub fn overlaps(segments: [Hex]) -> Bool {
  claim result == any i in 0..segments.size {
    any j in 0..i { segments[i] == segments[j] }
  }

  for i in 0..segments.size {
    for j in 0..i {
      if segments[i] == segments[j] { return true }
    }
  }

  false
}

pub fn Snake.of(segments: [Hex]) -> Snake? {
  claim (result is not none)
    == (segments.size >= 2 and is_connected(segments) and not overlaps(segments))
  claim if result is some(snake) { snake.segments == segments }

  if segments.size < 2 or overlaps(segments) { return none }
  for i in 1..segments.size {
    if not segments[i - 1].touches(segments[i]) { return none }
  }

  Snake { segments }
}

pub fn Snake.length(self) -> Int { @segments.size }
pub fn Snake.head(self) -> Hex { @segments[0] }

// Whether the move names segments that this snake has, and leaves some to be lifted.
pub fn Snake.can_try(self, move: Move) -> Bool {
  claim result == match move {
    :flip(front, back) => 0 <= front and front + 1 < back and back < @segments.size
    :swing(pivot, _) => 1 <= pivot <= @segments.size - 2
  }

  match move {
    :flip(front, back) => 0 <= front < back < @length() and back - front >= 2
    :swing(pivot, _) => 0 < pivot < @length() - 1
  }
}

// A flip lifts all that's between its planted segments, and a swing lifts the end that has fewer.
pub spec fn is_lifted(length: Int, move: Move, segment: Int) -> Bool {
  match move {
    :flip(front, back) => segment > front and segment < back
    :swing(pivot, _) => {
      (ahead, behind) = (pivot, length - 1 - pivot)
      if ahead <= behind { segment < pivot } else { segment > pivot }
    }
  }
}

// Whether the move takes this segment off the ground.
pub fn Snake.lifts(self, move: Move, segment: Int) -> Bool {
  claim result == is_lifted(@segments.size, move, segment)

  match move {
    :flip(front, back) => front < segment < back
    :swing(pivot, _) => if pivot <= (@length() - 1) / 2 { segment < pivot } else { segment > pivot }
  }
}

// The first and last segments that take part in the move, counting the planted ones.
pub fn Snake.stretch_of(self, move: Move) -> (Int, Int) {
  match move {
    :flip(front, back) => (front, back)
    :swing(pivot, _) => if @lifts(move, 0) { (0, pivot) } else { (pivot, @length() - 1) }
  }
}

// The spots of the segments that the move lifts, from the head toward the tail.
pub fn Snake.lifted_segments(self, move: Move) -> List<Hex> {
  claim never panics
  claim every spot in result {
    any i in 0..@length() { @lifts(move, i) and @segments[i] == spot }
  }

  claim every i in 0..@length() {
    if @lifts(move, i) { result.has(@segments[i]) }
  }

  var lifted = List<Hex>()
  for i, segment in @segments {
    if @lifts(move, i) { lifted.push(segment) }
  }

  lifted
}

// What a move does to each link, which is the step from one segment to the next. Since the planted
// segments stay where they are, this leaves just one shape.
pub spec fn has_moved(before: [Hex], move: Move, after: [Hex]) -> Bool {
  opaque

  after.size == before.size and every link in 1..before.size {
    if is_lifted(before.size, move, link - 1) or is_lifted(before.size, move, link) {
      match move {
        :swing(_, angle) => is_turned(before, after, link, angle)
        :flip(front, back) => is_flipped(before, after, link, front, back)
      }
    }
  }
}

spec fn is_turned(before: [Hex], after: [Hex], link: Int, angle: Sixths) -> Bool {
  every heading: Sixths {
    if is_heading(before[link - 1], before[link], heading) {
      is_heading(after[link - 1], after[link], heading + angle)
    }
  }
}

// A link is mirrored in the line between the planted segments, if the grid has such a line. If not,
// the loop's links come in the opposite order, which is half a turn.
spec fn is_flipped(before: [Hex], after: [Hex], link: Int, front: Int, back: Int) -> Bool {
  opposite = front + back + 1 - link
  has_mirror = any line: Sixths { runs_along(before[front], before[back], line) }
  every heading: Sixths {
    if has_mirror {
      every line: Sixths {
        if runs_along(before[front], before[back], line)
            and is_heading(before[link - 1], before[link], heading) {
          is_heading(after[link - 1], after[link], line - heading)
        }
      }
    } else if is_heading(before[opposite - 1], before[opposite], heading) {
      is_heading(after[link - 1], after[link], heading)
    }
  }
}

// Where every segment would be after the move. They may overlap, but the geometry alone keeps them
// connected.
pub fn Snake.shape_after(self, move: Move) -> List<Hex> {
  require @can_try(move)
  claim result.size == @length()
  claim is_connected(result)
  claim every i in 0..@length() { @lifts(move, i) or result[i] == @segments[i] }
  claim has_moved(@segments, move, result)

  List.filled_by(@length(), i => if @lifts(move, i) {
    @landing_spot(move, i)
  } else {
    @segments[i]
  })
}

fn Snake.landing_spot(self, move: Move, segment: Int) -> Hex {
  require @can_try(move) and 0 <= segment < @length() and @lifts(move, segment)

  match move {
    :flip(front, back) => @flipped(segment, front, back)
    :swing(pivot, angle) => {
      center = @segments[pivot]
      center.plus(@segments[segment].minus(center).turned(angle))
    }
  }
}

// A loop lands as its mirror image in the line between the planted segments. If that isn't one of
// the grid's lines of symmetry, the image would fall between spots. Then the loop takes half a turn
// about the middle of the line, which also puts it on the other side.
fn Snake.flipped(self, segment: Int, front: Int, back: Int) -> Hex {
  require 0 <= front < segment < back < @length()

  (start, end) = (@segments[front], @segments[back])
  match end.minus(start).mirror_line() {
    some(line) => start.plus(@segments[segment].minus(start).mirrored(line))
    none => start.plus(end.minus(@segments[front + back - segment]))
  }
}

// Returns none if the snake would land on itself.
pub fn Snake.moved(self, move: Move) -> Snake? {
  require @can_try(move)
  claim (result is none) == overlaps(@shape_after(move))
  claim if result is some(snake) { snake.segments == @shape_after(move) }

  segments = @shape_after(move)
  if overlaps(segments) { none } else { Snake { segments } }
}

// Every move that there is to try, whether or not it has room to land.
pub fn Snake.moves(self) -> List<Move> {
  claim never panics

  // Par and the hints are only right if none is left out.
  claim every move: Move {
    result.has(move) == (@can_try(move) and move is not :swing(_, 0))
  }

  var moves = List<Move>()
  for back in 2..@length() {
    for front in 0..back - 1 {
      invariant @lists_all_before((0, back, front), moves)

      moves.push(:flip(front, back))
    }
  }

  for pivot in 1..@length() - 1 {
    for angle in 1..6 {
      invariant @lists_all_before((1, pivot, angle), moves)

      moves.push(:swing(pivot, angle))
    }
  }

  moves
}

spec fn Snake.lists_all_before(self, place: (Int, Int, Int), moves: [Move]) -> Bool {
  every move: Move {
    moves.has(move)
      == (@can_try(move) and match move {
        :flip(front, back) => (0, back, front) < place
        :swing(pivot, angle) => angle != 0 and (1, pivot, angle) < place
      })
  }
}
