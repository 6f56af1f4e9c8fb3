import ./sketch
import ./forecast

fn desert(text: Str) -> Desert { sketch.read(text) else panic("that isn't a desert") }

fn told(text: Str, move: Move) -> Text {
  about_forecast(desert(text).snake, forecast.of(desert(text), move))
}

test "a forecast counts each kind of effect" {
  busy = """
    . . . 3 4 . . .
     . . 2 . 5 . .
    . . . 1 6 . . .
     O b . b . b O
    . . b . . p . .
     . . . . . . .
    . . . . . . . .
    """
  expect told(busy, :flip(0, 5))
    == "Flip between segments 1 and 6: 2 beetles go home, 1 beetle rolls, 1 beetle stays put, 1 pebble rolls."
}

test "a swing is named by its end and its turn" {
  line = """
    . ~ . . .
     1 2 3 4
    . . . . .
    """
  expect told(line, :swing(1, 1))
    == "Swing the head 60° clockwise around segment 2: the head reaches the shade."
  expect told(line, :swing(2, 4)) == "Swing the tail 120° counterclockwise around segment 3."
  expect told(line, :swing(2, 3)) == "The snake can't land on itself."
}

expect about_goal(desert("1 2 b ~")) is none
expect about_goal(desert("1 2 ~")) is none

test "reaching the shade too soon says how many beetles are left" {
  early = desert("b . ~\n 1 2 3").after(:swing(1, 2)) else panic("the move was refused")
  expect about_goal(early) == "It's cool here, but 1 beetle is still out in the sun."
}
