import ./forecast
import ./words

fn outcome(drawn: Str, move: Move) -> Text {
  desert = sketch.read(drawn) else panic("a lesson's sketch is wrong")
  words.about_forecast(desert.snake, forecast.of(desert, move))
}

test "each picture shows what its lesson says" {
  expect outcome(swing_sketch, :swing(2, 5)).ends_with(": the head reaches the shade.")
  expect outcome(flip_sketch, :flip(0, 5)) == "Flip between segments 1 and 6."
  expect outcome(herd_sketch, :flip(0, 5))
    .ends_with(": 1 beetle goes home, 1 beetle stays put, 1 pebble rolls.")
}
