// The line under the board, which says the most useful thing that it can.
import ./game
import ./hints { Reply }
import ./words

live sentence = choose_sentence()

fn choose_sentence() -> Text {
  snake = game.desert.snake
  if game.preview is some(shown) { return words.about_forecast(snake, shown) }
  if game.aimed is some(:plant(segment)) { return words.about_planting(snake, segment) }
  if game.planted is some(segment) { return words.about_planted(snake, segment) }
  if hints.reply is some(reply) { return about_hint(reply) }
  standing = words.about_goal(game.shown_desert) else game.level.tip
  if hints.beacon is not none { "{standing} Pick the glowing segment." } else { standing }
}

fn about_hint(reply: Reply) -> Text {
  match reply {
    :thinking => "Looking for a way…"
    :suggest(move) => "{words.name_of(game.desert.snake, move)}. Follow the glow."
    :go_back(moves) =>
      "No quick win turned up from here. Undo {moves.with_noun("move", "moves")}, and ask again."
  }
}

pub view Advice() {
  <p role="status" class="advice" class.refused={game.preview?.refusal is not none}>{@sentence}</p>
}
