import ./solver

test "each level's route wins, on its last move and no sooner" {
  level = levels[each(0..levels.size)]
  var desert = level.start()
  for move in level.route {
    expect not desert.is_won()
    desert = desert.after(move) else panic("a move was refused")
  }

  expect desert.is_won()
}

test "no level can be won in fewer moves than its par" {
  set_time_limit(120s)
  level = levels[each(0..levels.size)]
  expect solver.shortest_win(level.start(), level.par() - 1) is none
}

test "every snake has an even length, so that one end is always the nearer" {
  expect levels.all(level => level.start().snake.length() % 2 == 0)
}

test "names are unique, since scores are saved under them" {
  expect Set.of(levels.map(level => level.name)).size == levels.size
}

test "par gets three stars, three more moves get two, and any other win gets one" {
  level = levels[1]
  expect [2, 3, 5, 6, 99].map(moves => level.stars_for(moves)) == [3, 2, 2, 1, 1]
}
