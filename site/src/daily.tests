fn day(number: Int) -> Date {
  first = Date.parse("2027-01-01") else panic("that isn't a date")
  first.plus_days(number) else panic("that's too far off")
}

fn expect_sound(level: Level) {
  var desert = level.start()
  expect desert.beetle_count() >= 2 and desert.snake.length() == 6
  for move in level.route { desert = desert.after(move) else panic("a move was refused") }
  expect desert.is_won()
  expect solver.shortest_win(level.start(), level.par() - 1) is none
}

test "for two years, each day has a different dune that takes exactly its par" {
  set_time_limit(120s)
  dunes = List.filled_by(730, number => level_for(day(number)))
  for dune in dunes { expect_sound(dune) }
  expect Set.of(dunes.map(dune => dune.sketch)).size == 730
}

test "any date has a dune, and always the same one" (date: Date) {
  set_time_limit(120s)
  expect_sound(level_for(date))
  expect level_for(date) == level_for(date)
}
