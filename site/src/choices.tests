import ./levels { levels }
import ./sketch

fn hooked() -> Desert {
  sketch.read("""
    . . . . .
     . 1 . . .
    . . 2 3 4
     . . . . 5
    . . . . 6
    """)
    else panic("that isn't a desert")
}

fn pick(planted: Int?, q: Int, r: Int) -> Choice? {
  choice_at(targets(hooked(), planted), center_of(Hex { q, r }))
}

test "with nothing planted, only the snake can be picked" {
  expect pick(none, 2, 2) == :plant(2)
  expect pick(none, 2, 1) is none
}

test "a second segment flips the loop between them, if there is one" {
  expect pick(2, 1, 1) == :make(:flip(0, 2))
  expect pick(2, 2, 2) == :unplant
  expect pick(2, 3, 2) == :plant(3)
  expect pick(1, 3, 2) == :plant(3)
}

test "a swing is picked where its tip would come down" {
  expect pick(2, 3, 0) == :make(:swing(2, 1))
  expect pick(0, 3, 0) is none
}

test "every move that can be made can be picked, from each of its planted segments" (
  walk: [u8; 6],
  level: u8,
) {
  var desert = levels[level % levels.size].start()
  for number in walk {
    allowed = desert.snake.moves().filter(move => desert.refusal_of(move) is none)
    for move in allowed {
      for pin in pins_of(move) {
        all = targets(desert, pin)
        expect all.any(target => choice_at(all, target.at) == :make(move))
      }
    }

    if allowed.is_empty() { return }
    desert = desert.after(allowed[number % allowed.size]) else panic("an allowed move was refused")
  }
}

test "the arrow keys reach every move that's allowed, and none that's refused" {
  desert = levels[each(0..levels.size)].start()
  is_forward = each(true, false)
  for pin in 0..desert.snake.length() {
    all = targets(desert, pin)
    var reached = Set<Move>(), current: Choice? = none
    for _ in all {
      current = neighbor_of(current, all, desert, is_forward)
      if current is some(:make(move)) { reached.add(move) }
    }

    allowed = desert.snake.moves().filter(move => desert.after(move) is not none)
    expect reached == Set.of(allowed.filter(move => pins_of(move).has(pin)))
  }
}

test "from a move that's refused, an arrow key goes on to the nearest that isn't" {
  desert = levels[0].start()
  all = targets(desert, 1)
  onto_stone = Choice.make(:swing(1, 5))
  expect desert.refusal_of(:swing(1, 5)) == :on_a_stone
  expect neighbor_of(onto_stone, all, desert, false) == :make(:swing(1, 4))
  expect neighbor_of(onto_stone, all, desert, true) == :plant(0)
}

test "following the lead makes the move, whatever is planted at first" {
  move = each(Move.flip(0, 2), Move.swing(2, 1))
  var planted: Int? = each(none, some(0), some(2), some(5))
  for _ in 0..3 {
    all = targets(hooked(), planted)
    match choice_at(all, lead_to(move, all) else panic("there's no lead")) {
      some(:plant(segment)) => planted = segment
      some(:unplant) => planted = none
      picked => {
        expect picked == :make(move)
        return
      }
    }
  }

  panic("three picks didn't make the move")
}
