// The level that's being made.
import unicode
import extra/undo
import widgets/dialog
import ../desert { Desert }
import ../hex { Hex }
import ../level { Level }
import ../levels { levels }
import ../notice { Message }
import ./design
import ./draft { Draft }
import ./layout { Layout, Objection, Piece, has_covered_ground }
import ./par { Solved }
import ./searches
import ./shelf

var opening = draft.last()

// The layout that the editor opened on, or none while it's closed.
var original: Layout? = @opening?.original
pub live is_open = @original is not none

pub var layout = @opening?.layout else layout_of(levels[0])
pub live desert = @layout.start()

var history = undo.History<Layout>.new(max_steps: Size.largest())
pub live can_undo = @history.can_undo() or not @picked.is_empty()
pub live can_redo = @history.can_redo() and @picked.is_empty()

pub type Brush = put(Piece) | snake

pub var brush = Brush.put(:stone)

// The spots of a snake that's being laid, head first.
pub var picked = List<Hex>()
pub live can_confirm = @layout.with_snake(@picked) is not none

// The spot that the pointer or the keyboard is on, and why it was refused, if it has just been.
pub var cursor: Hex? = none
pub var objection: Objection? = none

// What Find par last said about the layout as it stands.
pub var verdict: Text? = none
var solved: Solved? = none

pub var typed_name = ""

pub live is_name_too_long =
  design.name_from(@typed_name) is none and not unicode.trim(@typed_name).is_empty()

pub live can_save = @solved is not none and design.name_from(@typed_name) is not none

fn layout_of(level: Level) -> Layout {
  Layout.from_sketch(level.sketch) else panic("a level has no layout")
}

pub fn open(level: Level) { open_on(layout_of(level)) }

// The par has to be searched for. What's left of the level's can be too few moves to win in, if one
// was wasted or some ground is covered.
pub fn open_at(position: Desert) {
  claim never uses Storage.set except [draft.keep]

  open_on(Layout.of(position))
  if has_covered_ground(position) { notice.show(:covered_ground) }
  find_par()
}

fn open_on(start: Layout) {
  @original = start
  arrive_at(start)
  @history.clear()
  @cursor = none
  @typed_name = ""
  notice.clear_for_editing()
  choose(:put(:stone))
}

// Returns false if the player would rather stay.
pub fn ask_to_leave() -> Bool {
  claim never uses Storage.set except [draft.keep]

  if @original is some(before) and before != @layout {
    is_sure = await dialog.confirm(
      "Leave without saving?",
      detail: "Your edits will be lost.",
      accept: "Lose my edits",
      decline: "Keep editing",
      is_destructive: true,
    )
    if not is_sure { return false }
  }

  close()
  true
}

pub fn type_name(typed: Str) { @typed_name = typed }

// Returns the key of the level that was saved, or none if the editor stays.
pub fn save() -> Text? {
  claim never uses Storage.set except [draft.keep, shelf.write]

  (found, name) = (try @solved, try design.name_from(@typed_name))
  if not shelf.save(found, name) {
    notice.show(:no_room)
    return none
  }

  close()
  Level.of(found, name).key()
}

fn close() {
  notice.clear_for_editing()
  withdraw_par()
  @original = none
  keep()
}

fn keep() {
  draft.keep(
    if @original is some(before) { Draft { original: before, layout: @layout } } else { none }
  )
}

// From now on, this tab doesn't follow what others do in their editors.
task keep_at_start { keep() }

pub fn choose(chosen: Brush) {
  @brush = chosen
  drop_picks()
}

pub fn drop_picks() {
  @picked = []
  @objection = none
}

pub fn aim(spot: Hex?) {
  if spot != @cursor { @objection = none }
  @cursor = spot
}

pub fn pick(spot: Hex) {
  notice.clear_for_editing()
  @cursor = spot
  @objection = none
  match @brush {
    :put(piece) => match @layout.with_piece(piece, spot) {
      some(next) => change_to(next)
      none => @objection = :under_the_snake
    }
    :snake => {
      @objection = @layout.objection_to(@picked, spot)
      if @objection is none { @picked.push(spot) }
    }
  }
}

pub fn confirm_snake() {
  change_to(@layout.with_snake(@picked) else return)
  drop_picks()
}

fn change_to(next: Layout) {
  if next == @layout { return }
  @history.record(@layout)
  arrive_at(next)
}

// While a snake is being laid, this takes back its last spot.
pub fn step_back() {
  @objection = none
  if @picked.pop() is not none { return }
  var earlier = copy @layout
  if @history.undo(edit earlier) { arrive_at(earlier) }
}

pub fn step_forward() {
  if not @can_redo { return }
  var later = copy @layout
  if @history.redo(edit later) { arrive_at(later) }
}

// Every change to the layout comes through here.
fn arrive_at(next: Layout) {
  @layout = next
  @objection = none
  withdraw_par()
  keep()
}

pub fn withdraw_par() {
  find_par.stop()
  @verdict = none
  @solved = none
}

pub action find_par() {
  skip if running

  @verdict = none
  finding = await searches.find(copy @layout)
  @verdict = finding?.sentence() else Message.no_search.sentence
  if finding is some(:par(found)) { @solved = found }
}
