// The lines over the board, about something that couldn't be done or kept, and when each one goes.
//
// Most messages are about what the player has just done. One of those replaces the last, and goes
// at the next pick. Lost scores are news that mustn't be missed, so they have a line above that,
// which is shown only with the game, and stays until the player has played on with it in sight.
import ./overlay

pub table Message | sentence: Str {
  lost_scores     | "Some saved scores couldn't be read."
  not_a_level     | "That link isn't a level."
  damaged_level   | "That level was damaged, and has been removed."
  no_room         | "There's no room to save this level."
  covered_ground  | "Covered shade and burrows are now sand."
  no_search       | "The search couldn't be started. Check your connection, and try again."
}

fn Message.is_lasting(self) -> Bool { self == :lost_scores }

// A line has been seen once it has been over the game's board, with no dialog in front.
data Line { message: Message, has_been_seen: Bool = false }

// These are in order from the top.
var lines = List<Line>()

pub fn show(message: Message) {
  @lines.retain(line => line.message.is_lasting() != message.is_lasting())
  @lines.insert(if message.is_lasting() { 0 } else { @lines.size }, Line { message })
}

// The player has picked a segment or a move, or gone to a level.
pub fn clear_for_play() {
  @lines.retain(line => line.message.is_lasting() and not line.has_been_seen)
}

// The player has opened the editor, picked a spot in it, or closed it.
pub fn clear_for_editing() { @lines.retain(line => line.message.is_lasting()) }

pub view Notices(is_in_editor: Bool = false) {
  task mark_as_seen {
    run while not is_in_editor
      and overlay.shown is none
      and @lines.any(line => not line.has_been_seen)

    for edit line in @lines { line.has_been_seen = true }
  }

  for line in @lines key line.message.is_lasting() {
    if is_in_editor and line.message.is_lasting() { continue }
    <p role="alert" class="notice">{line.message.sentence}</p>
  }
}
