// Works out a layout's par.
import ../attempt { is_shortest_win, wins }
import ../sketch
import ../snake { Move }
import ../solver { Search }
import ./layout { Layout }

// How many positions a search may come to, which bounds its memory, and how many it may try every
// move from, which bounds its time. They count work and not seconds, so that every device gives the
// same answer. Lowering either would turn away levels that have been saved and shared.
pub data Limits { reached: Int = 200_000, tried: Int = 100_000 }

// A layout, and one of the shortest ways to win it. Only a search can make one, so no par is ever
// taken from a link or from saved text.
pub type Solved { pub readonly layout: Layout, pub readonly route: List<Move> }
  claim sketch.read(@layout.sketch()) is some(start) and is_shortest_win(start, @route)

pub type Finding = no_shade | no_burrow | par(Solved) | no_way | too_hard

// Only a test passes limits.
pub fn find(layout: Layout, limits: Limits = Limits {}) -> Finding {
  spec has_shade = any _, piece in layout.pieces { piece == :shade }
  spec has_beetle = any _, piece in layout.pieces { piece == :beetle }
  spec has_burrow = any _, piece in layout.pieces { piece is :burrow | :pebble_on_burrow }
  claim (result is :no_shade) == not has_shade
  claim (result is :no_burrow) == (has_shade and has_beetle and not has_burrow)
  claim if result is :par(solved) { identical(solved.layout, layout) }
  claim if result is :no_way {
    every moves: List<Move> { not wins(layout.start(), moves) }
  }

  if not layout.has(:shade) { return :no_shade }
  if layout.has(:beetle) and not layout.has(:burrow) and not layout.has(:pebble_on_burrow) {
    return :no_burrow
  }

  var search = Search(layout.start(), Int.max_value()), tried = 0
  while not search.is_over() {
    if search.reach() > limits.reached or tried >= limits.tried { return :too_hard }
    search.advance()
    tried += 1
  }

  if search.found is some(route) { :par(Solved { layout, route }) } else { :no_way }
}

pub fn Finding.sentence(self) -> Text {
  match self {
    :no_shade => "Add some shade."
    :no_burrow => "Add a burrow."
    :par(solved) => "Par {solved.route.size}"
    :no_way => "There's no way to win."
    :too_hard => "Too hard to work out. Try a simpler level."
  }
}
