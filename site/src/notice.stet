// A line over the board about something that couldn't be done or kept. It goes at the next pick.
var sentence: Text? = none

pub fn show(text: Str) { @sentence = text }
pub fn clear() { @sentence = none }

pub view Notice() {
  if @sentence is some(text) { <p role="alert" class="loss">{text}</p> }
}
