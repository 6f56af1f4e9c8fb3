// Works out a layout's par.
import ../snake { Move }
import ../solver { Search }
import ./layout { Layout }

// How many positions a search may come to, which bounds its memory, and how many it may try every
// move from, which bounds its time. They count work and not seconds, so that every device gives the
// same answer. Lowering either would turn away levels that have been saved and shared.
data Limits { reached: Int = 200_000, tried: Int = 100_000 }

// A layout, and one of the shortest ways to win it. Only a search can make one, so no par is ever
// taken from a link or from saved text.
pub type Solved { pub readonly layout: Layout, pub readonly route: List<Move> }

pub type Finding = no_shade | no_burrow | par(Solved) | no_way | too_hard

pub fn find(layout: Layout) -> Finding { find_within(Limits {}, layout) }

fn find_within(limits: Limits, layout: Layout) -> Finding {
  if not layout.has(:shade) { return :no_shade }
  if layout.has(:beetle) and not layout.has(:burrow) and not layout.has(:pebble_on_burrow) {
    return :no_burrow
  }

  var search = Search(layout.start(), Int.max_value()), tried = 0
  while not search.is_over() {
    if search.reach() > limits.reached or tried >= limits.tried { return :too_hard }
    search.advance()
    tried += 1
  }

  if search.found is some(route) { :par(Solved { layout, route }) } else { :no_way }
}

pub fn Finding.sentence(self) -> Text {
  match self {
    :no_shade => "Add some shade."
    :no_burrow => "Add a burrow."
    :par(solved) => "Par {solved.route.size}"
    :no_way => "There's no way to win."
    :too_hard => "Too hard to work out. Try a simpler level."
  }
}
