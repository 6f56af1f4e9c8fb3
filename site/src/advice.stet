// The line under the board, which says the most useful thing that it can.
import ./choices
import ./game
import ./hints { Reply }
import ./words

// A sentence, and the segments that it names, whose numbers the board shows.
data Remark { sentence: Text, segments: List<Int> = [] }

live remark = choose_remark()
pub live named_segments = @remark.segments

fn choose_remark() -> Remark {
  snake = game.desert.snake
  if game.preview is some(shown) {
    segments = if shown.refusal is none { choices.pins_of(shown.move) } else { [] }
    return Remark { sentence: words.about_forecast(snake, shown), segments }
  }

  if game.aimed is some(:plant(segment)) {
    return Remark { sentence: words.about_planting(snake, segment), segments: [segment] }
  }

  if game.planted is some(segment) {
    return Remark { sentence: words.about_planted(snake, segment), segments: [segment] }
  }

  if hints.reply is some(reply) {
    segments = if reply is :suggest(move) { choices.pins_of(move) } else { [] }
    return Remark { sentence: about_hint(reply), segments }
  }

  standing = words.about_goal(game.shown_desert) else game.level.tip
  Remark {
    sentence: if hints.beacon is not none {
      "{standing} Pick the glowing segment."
    } else {
      standing
    },
  }
}

fn about_hint(reply: Reply) -> Text {
  match reply {
    :thinking => "Looking for a way…"
    :suggest(move) => "{words.name_of(game.desert.snake, move)}. Follow the glow."
    :go_back(moves) =>
      "No quick win turned up from here. Undo {moves.with_noun("move", "moves")}, and ask again."
  }
}

pub view Advice() {
  <p role="status" class="advice" class.refused={game.preview?.refusal is not none}>
    {@remark.sentence}
  </p>
}
