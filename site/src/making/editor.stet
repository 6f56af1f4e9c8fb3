// The level that's being made.
import extra/undo
import widgets/dialog
import ../hex { Hex }
import ../level { Level }
import ../levels { levels }
import ./layout { Layout, Objection, Piece }
import ./par { Solved }
import ./searches

// The layout that the editor opened on, or none while it's closed.
var original: Layout? = none
pub live is_open = @original is not none

pub var layout = layout_of(levels[0])
pub live desert = @layout.start()

var history = undo.History<Layout>.new(max_steps: Size.largest())
pub live can_undo = @history.can_undo()
pub live can_redo = @history.can_redo()

pub var brush = Piece.stone

// The spot that the pointer or the keyboard is on, and why it was refused, if it has just been.
pub var cursor: Hex? = none
pub var objection: Objection? = none

// What Find par last said about the layout as it stands.
pub var verdict: Text? = none
pub var solved: Solved? = none

fn layout_of(level: Level) -> Layout {
  Layout.from_sketch(level.sketch) else panic("a level has no layout")
}

pub fn open(level: Level) {
  arrive_at(layout_of(level))
  @original = @layout
  @history.clear()
  @cursor = none
  choose(:stone)
}

// Returns false if the player would rather stay.
pub fn ask_to_leave() -> Bool {
  if @original is some(before) and before != @layout {
    is_sure = await dialog.confirm(
      "Leave without saving?",
      detail: "Your edits will be lost.",
      accept: "Lose my edits",
      decline: "Keep editing",
      is_destructive: true,
    )
    if not is_sure { return false }
  }

  withdraw_par()
  @original = none
  true
}

pub fn choose(chosen: Piece) {
  @brush = chosen
  @objection = none
}

pub fn aim(spot: Hex?) {
  if spot != @cursor { @objection = none }
  @cursor = spot
}

pub fn pick(spot: Hex) {
  @cursor = spot
  @objection = none
  match @layout.with_piece(@brush, spot) {
    some(next) => change_to(next)
    none => @objection = :under_the_snake
  }
}

fn change_to(next: Layout) {
  if next == @layout { return }
  @history.record(@layout)
  arrive_at(next)
}

pub fn step_back() {
  var earlier = copy @layout
  if @history.undo(edit earlier) { arrive_at(earlier) }
}

pub fn step_forward() {
  var later = copy @layout
  if @history.redo(edit later) { arrive_at(later) }
}

// Every change to the layout comes through here.
fn arrive_at(next: Layout) {
  @layout = next
  @objection = none
  withdraw_par()
}

pub fn withdraw_par() {
  find_par.stop()
  @verdict = none
  @solved = none
}

pub action find_par() {
  skip if running

  @verdict = "Working it out…"
  finding = await searches.find(copy @layout)
  @verdict = finding?.sentence() else searches.failure
  if finding is some(:par(found)) { @solved = found }
}
