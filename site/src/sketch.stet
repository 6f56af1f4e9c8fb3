// Reads a desert from a sketch, in which each row is set half a spot off from the one above:
//
//     . . # ~ ~      .  sand           b  a beetle
//      1 2 . b O     #  a hot stone    p  a pebble
//     . . 3 p .      ~  shade          P  a pebble on a burrow
//                    O  a burrow       1  the snake's head, and then 2, 3 and so on
import ./desert { Desert }
import ./hex { Hex }
import ./snake { Snake }
import ./terrain { Ground, Terrain }
import ./things { Kind, Thing }

table ground_under(mark: u8) -> Ground? {
  '.' or 'b' or 'p' or '1'..='9' => :sand
  '#'                            => :stone
  '~'                            => :shade
  'O' or 'P'                     => :burrow
  else                           => none
}

table thing_marked(mark: u8) -> Kind? {
  'b'        => :beetle
  'p' or 'P' => :pebble
  else       => none
}

// Returns none if the sketch has a mark that's unknown or out of line, or no proper snake.
pub fn read(sketch: Str) -> Desert? {
  var terrain = Terrain {}, things = List<Thing>(), numbered = List<(u8, Hex)>()
  for (spot, mark) in try marks_of(sketch) {
    terrain.spots[spot] = try ground_under(mark)
    if thing_marked(mark) is some(kind) { things.push(Thing { kind, spot }) }
    if mark.is_digit() { numbered.push((mark, spot)) }
  }

  numbered.sort_by(((number, _)) => number)
  snake = try Snake.of(numbered.map(((_, spot)) => spot))
  Desert.of(terrain, snake, things)
}

// The first mark of the sketch decides which columns the others have to be in.
pub fn marks_of(sketch: Str) -> List<(Hex, u8)>? {
  var marks = List<(Hex, u8)>()
  indent = try sketch.bytes.find_where(mark => mark != ' ')
  for r, line in sketch.lines() {
    for column, mark in line.bytes {
      if mark == ' ' { continue }
      half_steps = column - r - indent % 2
      if half_steps % 2 != 0 { return none }
      marks.push((Hex { q: half_steps / 2, r }, mark))
    }
  }

  marks
}

// The reverse of `marks_of`, for marks that are listed row by row, from left to right.
pub fn write(marks: Map<Hex, u8>) -> Text {
  var lines = List<Text>()
  for spot, mark in marks {
    lines.grow_to(spot.r + 1, "")
    lines[spot.r] = "{lines[spot.r].pad_end(2 * spot.q + spot.r)}{Char(mark)}"
  }

  lines.join("\n")
}
