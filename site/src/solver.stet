// Finds the shortest way to win, by trying every move from every position, nearest first.
import ./desert { Desert }
import ./hex { Hex }
import ./snake { Move }
import ./things { Thing }

type Lead { desert: Desert, route: List<Move> }

// A search goes one position at a time, so that a page can spread it over several frames.
pub type Search {
  waiting: Deque<Lead>,
  seen: Set<(List<Hex>, List<Thing>)>,
  most_moves: Int,
  pub readonly found: List<Move>? = none,
}

// Starts a search for a win in at most `most_moves`.
pub fn Search.new(start: Desert, most_moves: Int) -> Search {
  var search = Search { waiting: Deque<Lead>(), seen: Set(), most_moves }
  search.visit(start, [])
  search
}

pub fn Search.is_over(self) -> Bool { @found is not none or @waiting.is_empty() }

// How many different positions the search has come to.
pub fn Search.reach(self) -> Int { @seen.size }

// Tries every move from the next position.
pub fn Search.advance(edit self) {
  lead = @waiting.pop_front() else return
  for move in lead.desert.snake.moves() {
    if @found is not none { return }
    if lead.desert.after(move) is some(next) { @visit(next, lead.route + [move]) }
  }
}

fn Search.visit(edit self, take desert: Desert, take route: List<Move>) {
  if desert.is_won() {
    @found = route
  } else if route.size < @most_moves and @seen.add((desert.snake.segments, desert.things)) {
    @waiting.push_back(Lead { desert, route })
  }
}

pub fn shortest_win(start: Desert, most_moves: Int) -> List<Move>? {
  var search = Search(start, most_moves)
  while not search.is_over() { search.advance() }
  search.found
}
