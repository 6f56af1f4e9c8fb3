// The sentences under the board. They number segments from 1, which is the head.
import ./desert { Desert, Refusal }
import ./forecast { Forecast }
import ./snake { Move, Snake }

table reason(refusal: Refusal) -> Str {
  :nothing_moves => "Nothing would move."
  :on_itself     => "The snake can't land on itself."
  :off_the_sand  => "That would land outside the clearing."
  :on_a_stone    => "Too hot! The snake can pass over a stone, but can't land on one."
  :on_a_beetle   => "That would squash a beetle. Land beside it instead."
  :on_a_pebble   => "A pebble is in the way. Land beside it to roll it off."
}

pub fn about_forecast(snake: Snake, forecast: Forecast) -> Text {
  if forecast.refusal is some(refusal) { return reason(refusal) }
  effects = effects_of(forecast)
  name = name_of(snake, forecast.move)
  if effects.is_empty() { "{name}." } else { "{name}: {effects.join(", ")}." }
}

pub fn name_of(snake: Snake, move: Move) -> Text {
  match move {
    :flip(front, back) => "Flip between segments {front + 1} and {back + 1}"
    :swing(pivot, angle) =>
      "Swing the {free_end(snake, pivot)} {turn(angle)} around segment {pivot + 1}"
  }
}

fn free_end(snake: Snake, pivot: Int) -> Str {
  if snake.lifts(:swing(pivot, 1), 0) { "head" } else { "tail" }
}

fn turn(angle: Int) -> Text {
  if angle == 3 { return "half a turn" }
  if angle < 3 { "{angle * 60}° clockwise" } else { "{360 - angle * 60}° counterclockwise" }
}

fn effects_of(forecast: Forecast) -> List<Text> {
  home = forecast.rolls.count(roll => roll.to.is_home)
  pebbles = forecast.rolls.count(roll => roll.to.kind == :pebble)
  counts = [
    (home, "beetle goes home", "beetles go home"),
    (forecast.rolls.size - home - pebbles, "beetle rolls", "beetles roll"),
    (forecast.held.count(thing => thing.kind == :beetle), "beetle stays put", "beetles stay put"),
    (pebbles, "pebble rolls", "pebbles roll"),
  ]
  var effects = List<Text>()
  for (count, one, many) in counts {
    if count > 0 { effects.push(count.with_noun(one, many)) }
  }

  if forecast.reaches_shade { effects.push("the head reaches the shade") }
  effects
}

pub fn about_planting(snake: Snake, segment: Int) -> Text {
  "Plant segment {segment + 1} of {snake.length()}."
}

pub fn about_planted(snake: Snake, segment: Int) -> Text {
  flip = "Segment {segment + 1} is planted. Pick a second one to flip the loop between them"
  if not snake.can_try(:swing(segment, 1)) { return "{flip}." }
  "{flip}, or a ring on the sand to swing the {free_end(snake, segment)} there."
}

// Says what's left to do, once half of the goal has been met.
pub fn about_goal(desert: Desert) -> Text? {
  still_out = desert.beetle_count() - desert.beetles_home()
  if desert.is_won() { return "The snake is in the shade, and all is quiet." }
  if desert.is_in_shade() {
    return "It's cool here, but {still_out.with_noun("beetle is", "beetles are")} still out in the sun."
  }

  if still_out > 0 or desert.beetle_count() == 0 { return none }
  "Every beetle is home. Now get your head into the shade."
}
