// Finds the shortest way to win, by trying every move from every position, nearest first.
import ./attempt { is_shortest_win, played, wins }
import ./desert { Desert }
import ./hex { Hex }
import ./snake { Move }
import ./things { Thing }

type Lead { desert: Desert, route: List<Move> }

// The terrain never changes, so this is all that tells one position from another.
type Position = (List<Hex>, List<Thing>)

// A search goes one position at a time, so that a page can spread it over several frames.
pub type Search {
  pub readonly start: Desert,
  pub readonly most_moves: Int,
  pub readonly found: List<Move>?,
  waiting: Deque<Lead>,

  // How many moves it takes to get to each position.
  seen: Map<Position, Int>,
}
  claim if @found is some(route) {
    is_shortest_win(@start, route)
  } else {
    is_noted(@start, 0, @seen, @most_moves)
      and is_sound(@waiting, @start, @most_moves)
      and is_in_order(@waiting, @seen)
      and every desert: Desert {
        if identical(desert.terrain, @start.terrain)
            and @seen.get(position_of(desert)) is some(count) {
          is_waiting(desert, count, @waiting) or is_tried(desert, count, @seen, @most_moves)
        }
      }
  }

fn position_of(desert: Desert) -> Position { (desert.snake.segments, desert.things) }

// Starts a search for a win in at most `most_moves`.
pub fn Search.new(start: Desert, most_moves: Int) -> Search {
  claim identical(result.start, start) and result.most_moves == most_moves

  var waiting = Deque<Lead>(), seen = Map<Position, Int>()
  if start.is_won() {
    return Search { start, most_moves, found: some([]), waiting, seen }
  }

  if most_moves > 0 {
    seen[position_of(start)] = 0
    waiting.push_back(Lead { desert: start, route: [] })
  }

  Search { start, most_moves, found: none, waiting, seen }
}

pub fn Search.is_over(self) -> Bool {
  claim if result and @found is none {
    every moves: List<Move> { moves.size > @most_moves or not wins(@start, moves) }
  } by {
    prove every moves: List<Move> { moves.size > @most_moves or not wins(@start, moves) } by {
      misses_nothing(self, moves)
    }
  }

  @found is not none or @waiting.is_empty()
}

// How many different positions the search has come to.
pub fn Search.reach(self) -> Int { @seen.size }

// Tries every move from the next position.
pub fn Search.advance(edit self) {
  claim identical(@start, old @start) and @most_moves == old @most_moves

  if @found is not none { return }
  spec before = self
  lead = @waiting.pop_front() else return
  count = lead.route.size + 1
  prove @waiting.size == before.waiting.size - 1 and identical(lead, before.waiting[0])
  prove every i in 0..@waiting.size { identical(@waiting[i], before.waiting[i + 1]) }
  prove every i in 1..before.waiting.size { identical(@waiting[i - 1], before.waiting[i]) }
  prove every moves: List<Move> { moves.size >= count or not wins(@start, moves) } by {
    misses_nothing(before, moves)
  }

  moves = lead.desert.snake.moves()
  for done, move in moves {
    invariant is_sound(@waiting, @start, @most_moves)
    invariant every i in 0..@waiting.size { count - 1 <= @waiting[i].route.size <= count }
    invariant is_in_order(@waiting, @seen)
    invariant every position: Position { (@seen.get(position) else 0) <= count }
    invariant every position: Position {
      if before.seen.has(position) { @seen.get(position) == before.seen.get(position) }
    }

    invariant every desert: Desert {
      if identical(desert.terrain, @start.terrain)
          and @seen.get(position_of(desert)) is some(steps) {
        is_waiting(desert, steps, @waiting)
          or is_tried(desert, steps, @seen, @most_moves)
          or (identical(desert, lead.desert) and steps == count - 1)
      }
    }

    invariant every i in 0..done {
      if lead.desert.after(moves[i]) is some(next) { is_noted(next, count, @seen, @most_moves) }
    }

    next = lead.desert.after(move) else continue
    if next.is_won() {
      @found = lead.route + [move]
      return
    }

    if count < @most_moves and not @seen.has(position_of(next)) {
      spec (was_waiting, was_seen, added) = (@waiting, @seen, next)
      @seen[position_of(next)] = count
      @waiting.push_back(Lead { desert: next, route: lead.route + [move] })
      prove every i in 0..was_waiting.size { identical(@waiting[i], was_waiting[i]) }
      prove identical(@waiting[was_waiting.size].desert, added)
      prove is_waiting(added, count, @waiting)
      prove every desert: Desert {
        if identical(desert.terrain, @start.terrain) and position_of(desert) == position_of(added) {
          identical(desert, added)
        }
      }

      prove every desert: Desert {
        every steps: Int {
          if is_waiting(desert, steps, was_waiting) { is_waiting(desert, steps, @waiting) }
        }
      }

      prove every desert: Desert {
        every steps: Int {
          if is_tried(desert, steps, was_seen, @most_moves) {
            is_tried(desert, steps, @seen, @most_moves)
          }
        }
      }
    }
  }
}

pub fn shortest_win(start: Desert, most_moves: Int) -> List<Move>? {
  var search = Search(start, most_moves)
  while not search.is_over() { search.advance() }
  search.found
}

// Whether the position is no win, and has been seen within this many moves or needn't be.
spec fn is_noted(desert: Desert, count: Int, seen: Map<Position, Int>, most_moves: Int) -> Bool {
  not desert.is_won()
    and (count >= most_moves or (seen.get(position_of(desert)) is some(fewest) and fewest <= count))
}

spec fn is_tried(desert: Desert, count: Int, seen: Map<Position, Int>, most_moves: Int) -> Bool {
  every move: Move {
    if desert.after(move) is some(next) { is_noted(next, count + 1, seen, most_moves) }
  }
}

spec fn is_waiting(desert: Desert, count: Int, waiting: Deque<Lead>) -> Bool {
  any i in 0..waiting.size {
    identical(waiting[i].desert, desert) and waiting[i].route.size == count
  }
}

spec fn is_sound(waiting: Deque<Lead>, start: Desert, most_moves: Int) -> Bool {
  every i in 0..waiting.size {
    lead = waiting[i]
    identical(played(start, lead.route), some(lead.desert))
      and identical(lead.desert.terrain, start.terrain)
      and not lead.desert.is_won()
      and lead.route.size < most_moves
  }
}

// The nearest positions wait at the front, and none that's been seen is two moves beyond them.
spec fn is_in_order(waiting: Deque<Lead>, seen: Map<Position, Int>) -> Bool {
  every i in 0..waiting.size {
    (every j in i..waiting.size {
      waiting[i].route.size <= waiting[j].route.size <= waiting[i].route.size + 1
    }) and every position: Position { (seen.get(position) else 0) <= waiting[i].route.size + 1 }
  }
}

// Any moves that stop short of the waiting positions lead somewhere that has been noted.
proof fn misses_nothing(search: Search, moves: [Move]) {
  claim if search.found is none
      and moves.size <= search.most_moves
      and (search.waiting.is_empty() or moves.size <= search.waiting[0].route.size)
      and played(search.start, moves) is some(end) {
    identical(end.terrain, search.start.terrain)
      and is_noted(end, moves.size, search.seen, search.most_moves)
  }

  if moves.size > 0 { misses_nothing(search, moves[..moves.size - 1]) }
}
