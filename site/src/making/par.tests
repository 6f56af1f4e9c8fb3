import ../levels { levels }
import ./samples { detour, five_mover, of_level, put }

test "every numbered level but 16 gets the par that it has" {
  set_time_limit(120s)
  number = each(1..=18)
  if number == 16 { return }
  expect find(of_level(number)).sentence() == "Par {levels[number - 1].par()}"
}

test "along each level's route, the par is what's left, or no less if ground is covered" {
  set_time_limit(120s)
  level = levels[each(0..18)]
  var desert = level.start()
  for made in 1..level.par() {
    desert = desert.after(level.route[made - 1]) else panic("a move was refused")
    (par, left) = (samples.solved(Layout.of(desert)).route.size, level.par() - made)
    expect par == left or (par > left and layout.has_covered_ground(desert))
  }
}

test "what's missing is asked for, shade first, and a shut burrow is still a burrow" {
  expect find(five_mover()).sentence() == "Par 5"
  expect find(put(of_level(1), :pebble, 3, 1)).sentence() == "Par 5"
  var layout = put(of_level(1), :sand, 3, 1)
  expect find(put(layout, :pebble, 4, 2)).sentence() == "Par 1"
  for (place, row) in [(5, 2), (6, 2), (5, 3), (6, 3)] {
    expect find(layout) == :no_burrow
    layout = put(layout, :sand, place, row)
  }

  expect find(layout) == :no_shade
}

// This snake can reach 49 positions, counting its first.
test "there's no way to win only once every position has been tried" {
  expect find(detour()).sentence() == "Par 4"
  walled_in = put(detour(), :stone, 4, 1)
  expect find(walled_in) == :no_way
  expect find(walled_in, limits: Limits { reached: 49, tried: 49 }) == :no_way
  expect find(walled_in, limits: Limits { reached: 48 }) == :too_hard
  expect find(walled_in, limits: Limits { tried: 48 }) == :too_hard
}

test "a beetle that can never leave its corner gets no par" {
  set_time_limit(120s)
  expect find(put(of_level(16), :beetle, 1, 1)) == :too_hard
}
