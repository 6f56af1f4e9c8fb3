import ./levels { levels }

test "straying is counted from the last position that was on the route" {
  level = levels[1]
  var attempt = Attempt(level.start())
  expect next_move(level, attempt.desert) == :flip(0, 5)
  attempt = attempt.after(:flip(0, 5)) else panic("refused")
  expect next_move(level, attempt.desert) == :swing(2, 1)
  for count, move in [Move.swing(4, 1), Move.swing(4, 4)] {
    attempt = attempt.after(move) else panic("refused")
    expect next_move(level, attempt.desert) is none and moves_astray(level, attempt) == count + 1
  }
}
