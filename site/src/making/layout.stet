// All that there is to a made level: what lies on each spot of a clearing, and the snake.
import ../daily
import ../desert { Desert }
import ../hex { Hex, are_neighbors }
import ../levels { levels }
import ../sketch
import ../snake { Snake, is_connected, overlaps }
import ../terrain { Ground }
import ../things { Kind, Thing }

// `mark` is what stands for it in a sketch, and `letter` in a link.
pub table Piece    | mark: u8 | letter: u8 | label: Str {
  sand             | '.'      | 's'        | "sand"
  stone            | '#'      | 'x'        | "a stone"
  shade            | '~'      | 'h'        | "shade"
  burrow           | 'O'      | 'o'        | "a burrow"
  beetle           | 'b'      | 'b'        | "a beetle"
  pebble           | 'p'      | 'p'        | "a pebble"
  pebble_on_burrow | 'P'      | 'q'        | "a pebble on a burrow"
}

pub const shortest_snake = 4
pub const longest_snake = 8

// The spots are listed row by row, from left to right.
pub type Layout { pub readonly pieces: Map<Hex, Piece>, pub readonly snake: Snake }
  claim 4 <= @snake.segments.size <= 8
  claim every segment in @snake.segments { @pieces.get(segment) == :sand }

// Why a spot can't be picked.
pub table Objection | reason: Str {
  under_the_snake   | "The snake is there."
  too_long          | "A snake has at most 8 segments."
  repeated          | "You've already picked that spot."
  not_bare          | "The snake has to lie on bare sand."
  apart             | "That spot doesn't touch the one before."
}

// Returns none if the marks don't make a layout that the editor could.
fn from_marks(marks: [(Hex, u8)]) -> Layout? {
  var pieces = Map<Hex, Piece>(), segments = List<Hex>()
  for (spot, mark) in marks {
    pieces[spot] = if mark.is_digit() { :sand } else { try piece_marked(mark) }
  }

  for number in "123456789".bytes {
    (spot, _) = marks.first_where(((_, mark)) => mark == number) else break
    segments.push(spot)
  }

  if not (shortest_snake <= segments.size <= longest_snake) { return none }
  if not segments.all(segment => pieces.get(segment) == :sand) { return none }
  Layout { pieces, snake: try Snake.of(segments) }
}

fn piece_marked(mark: u8) -> Piece? { Piece.all.first_where(piece => piece.mark == mark) }

pub fn Layout.from_sketch(drawn: Str) -> Layout? { from_marks(try sketch.marks_of(drawn)) }

// A position in a game, as the start of a level.
pub fn Layout.of(desert: Desert) -> Layout {
  require shortest_snake <= desert.snake.segments.size <= longest_snake
  claim result.snake == desert.snake
  claim every spot: Hex { result.pieces.has(spot) == desert.terrain.spots.has(spot) }
  claim every spot, piece in result.pieces {
    ground = desert.terrain.at(spot)
    has_snake = desert.snake.segments.has(spot)
    has_beetle = desert.things.has(Thing { kind: :beetle, spot, is_home: false })
    has_pebble = desert.things.has(Thing { kind: :pebble, spot })
    (piece == :beetle) == has_beetle
      and (piece is :pebble | :pebble_on_burrow) == has_pebble
      and (piece == :stone) == (ground is :stone | :outside)
      and (piece is :burrow | :pebble_on_burrow) == (ground == :burrow and not has_snake)
      and (piece == :shade) == (ground == :shade and not (has_snake or has_beetle or has_pebble))
  }

  pieces = Map.of(desert.terrain.spots.keys(), spot => (spot, piece_at(desert, spot)))
  Layout { pieces, snake: desert.snake }
}

fn piece_at(desert: Desert, spot: Hex) -> Piece {
  if desert.snake.segments.has(spot) { return :sand }
  piece_for(desert.things.first_where(thing => thing.is_at(spot))?.kind, desert.terrain.at(spot))
}

table piece_for(thing: Kind?, ground: Ground) -> Piece {
  some(:beetle) | _                  => :beetle
  some(:pebble) | :burrow            => :pebble_on_burrow
  some(:pebble) | _                  => :pebble
  none          | :sand              => :sand
  none          | :shade             => :shade
  none          | :burrow            => :burrow
  none          | :stone or :outside => :stone
}

// Whether any shade or burrow is under something that it can't share a layout's spot with.
pub fn has_covered_ground(desert: Desert) -> Bool {
  // No shade or burrow is lost without the player being told.
  claim result == any spot, ground in desert.terrain.spots {
    piece = piece_at(desert, spot)
    (ground == :shade and piece != :shade)
      or (ground == :burrow and piece is not :burrow | :pebble_on_burrow)
  }

  desert.snake.segments.any(segment => desert.terrain.at(segment) != :sand)
    or desert.things.any(thing => desert.terrain.at(thing.spot) == :shade)
}

pub fn Layout.sketch(self) -> Text {
  sketch.write(Map.of(@pieces.keys(), spot => (spot, @digit_at(spot) else @pieces[spot].mark)))
}

fn Layout.digit_at(self, spot: Hex) -> u8? { '1' + u8(try @snake.segments.find(spot)) }

pub fn Layout.start(self) -> Desert {
  sketch.read(@sketch()) else panic("a layout's sketch is wrong")
}

pub fn Layout.has(self, wanted: Piece) -> Bool {
  claim result == any _, piece in @pieces { piece == wanted }

  @pieces.any((_, piece) => piece == wanted)
}

// Returns none if the snake is there.
pub fn Layout.with_piece(self, piece: Piece, spot: Hex) -> Layout? {
  require @pieces.has(spot)
  spec sits = piece == :pebble and @pieces.get(spot) is some(:burrow | :pebble_on_burrow)
  claim (result is none) == @snake.segments.has(spot)
  claim if result is some(next) {
    next.snake == @snake
      and next.pieces.get(spot) == (if sits { Piece.pebble_on_burrow } else { piece })
      and every other: Hex {
        other == spot or next.pieces.get(other) == @pieces.get(other)
      }
  }

  if @snake.segments.has(spot) { return none }
  var pieces = copy @pieces
  pieces[spot] = match (piece, @pieces[spot]) {
    (:pebble, :burrow | :pebble_on_burrow) => :pebble_on_burrow
    else => piece
  }

  Layout { pieces, snake: @snake }
}

// Why the spot can't come next in a new snake. The old one always lies on sand.
pub fn Layout.objection_to(self, picked: [Hex], spot: Hex) -> Objection? {
  claim (result is none)
    == (picked.size < 8
      and not picked.has(spot)
      and (@pieces.get(spot) == :sand or @snake.segments.has(spot))
      and (picked.is_empty() or are_neighbors(picked[picked.size - 1], spot)))

  if picked.has(spot) { return :repeated }
  if picked.size >= longest_snake { return :too_long }
  if @pieces.get(spot) != :sand { return :not_bare }
  if picked.last() is some(before) and not before.touches(spot) { :apart } else { none }
}

// Returns none if the spots don't make a snake that could lie here.
pub fn Layout.with_snake(self, picked: [Hex]) -> Layout? {
  claim (result is not none)
    == (4 <= picked.size <= 8
      and is_connected(picked)
      and not overlaps(picked)
      and every spot in picked { @pieces.get(spot) == :sand })
  claim if result is some(next) {
    next.snake.segments == picked and identical(next.pieces, @pieces)
  }

  if not (shortest_snake <= picked.size <= longest_snake) { return none }
  if not picked.all(spot => @pieces.get(spot) == :sand) { return none }
  Layout { pieces: @pieces, snake: try Snake.of(picked) }
}

// A letter or a digit for each spot, with a dash between rows. Each layout has just one code.
pub fn Layout.code(self) -> Text {
  var code = "", row = 0
  for spot, piece in @pieces {
    if spot.r != row { code.add("-") }
    row = spot.r
    code.push_char(Char(@digit_at(spot) else piece.letter))
  }

  code
}

// The spots of each clearing that the editor can open on. No two have rows of the same lengths.
const outlines: List<List<Hex>> =
  Set.of((levels.map(level => copy level.sketch) + [daily.clearing]).map(outline_of)).keys()

fn outline_of(drawn: Text) -> List<Hex> {
  (sketch.marks_of(drawn) else panic("a level's sketch is wrong")).map(((spot, _)) => spot)
}

// Returns none unless that's the code of a layout that the editor could make.
pub fn Layout.from_code(code: Str) -> Layout? {
  claim if result is some(layout) { layout.code() == code }

  marks = code.bytes.filter(letter => letter != '-').map(mark_for)
  for outline in outlines {
    if outline.size != marks.size { continue }
    layout = from_marks(List.filled_by(marks.size, i => (outline[i], marks[i]))) else continue
    if layout.code() == code { return layout }
  }

  none
}

fn mark_for(letter: u8) -> u8 {
  Piece.all.first_where(piece => piece.letter == letter)?.mark else letter
}
