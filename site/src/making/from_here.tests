// Making a level from the position in a game.
import test_tabs { BrowserTab, css, wait }
import ../browsing { draft_key, game_key, press_each, wait_for_search }
import ../level { Level }
import ../playing { Player }
import ../pointing { Pointing }
import ../snake { Move }
import ./editing { Maker, tiles_in }
import ./layout { Layout }
import ./samples

with test_tabs

const covered = "Covered shade and burrows are now sand."

fn play(number: Int, moves: [Move]) -> Player {
  player = playing.start_level(number, is_still: true)
  player.play(moves)
  player
}

fn is_offered(tab: BrowserTab) -> Bool {
  tab.click("Levels")
  is_enabled = tab.is_enabled("Make from here")
  tab.click("Close")
  is_enabled
}

// This returns while the search is still running.
fn open_editor(player: Player) -> Maker {
  player.tab.click("Levels")
  player.tab.click("Make from here")
  Maker { tab: player.tab, layout: Layout.of(player.level.start()) }
}

fn make_from_here(player: Player) -> Maker {
  maker = open_editor(player)
  wait_for_search()
  maker
}

// How many spots the editor has this piece on, going by the letters of the layout that it keeps.
fn count_of(maker: Maker, letter: u8) -> Int {
  kept = maker.tab.stored(:session, draft_key) else panic("no draft is kept")
  (kept.cut(' ').1 else panic("the draft has no layout")).bytes.count(other => other == letter)
}

test "one move into a par 4 makes a par 3, which a friend can play and make a level from" {
  set_time_limit(240s)
  player = play(7, [])
  tab = player.tab
  expect not is_offered(tab)
  player.play([:flip(0, 5)])
  maker = make_from_here(player)
  expect maker.content(6, 5) == "the snake's head." and maker.content(2, 4) == "the snake."
  expect maker.content(7, 6) == "a beetle." and maker.content(8, 6) == "a beetle."
  expect maker.verdict() == "Par 3"
  tab.type("Name", "Halfway")
  tab.click("Save")
  tab.click("Copy link")
  link = tab.copied()?.cut('#').1 else panic("no link was copied")
  expect tiles_in(tab) == ["Halfway", "Par 3"]
  expect player.title() == "7. Room for Two" and player.moves() == "1"
  tab.click("Undo")
  expect player.moves() == "0" and not is_offered(tab)

  halfway = Layout.from_code(link.cut('.').0) else panic("the link has no layout")
  expect halfway.snake.segments.last() == samples.spot_of(halfway, 2, 4)
  other = browsing.new_tab(is_still: true, browser: "friend")
  expect browsing.heading_at(other, "/#{link}") == ["Halfway", "0", "3"]
  friend = Player { tab: other, level: Level.of(samples.solved(halfway), "Halfway") }
  friend.play([:swing(3, 2)])
  expect make_from_here(friend).verdict() == "Par 2"
  other.click("Leave")
  var desert = halfway.start().after(:swing(3, 2)) else panic("the swing was refused")
  for _ in 0..2 { desert = friend.follow_hint(desert) }
  expect other.is_visible("Shade in 3 moves") and not is_offered(other)
}

test "beetles that are home are left out, and Make a level still opens on the start" {
  set_time_limit(120s)
  maker = make_from_here(play(3, [:flip(0, 7)]))
  expect maker.verdict() == "Par 1" and count_of(maker, 'b') == 0
  for (place, row) in [(1, 5), (9, 5), (2, 8)] { expect maker.content(place, row) == "a burrow." }
  maker.tab.click("Leave")
  _ = editing.open_on(maker.tab, maker.layout)
  wait(1s)
  expect maker.verdict() == "No par yet"
  for (place, row) in [(2, 5), (8, 5), (3, 7)] { expect maker.content(place, row) == "a beetle." }
}

test "a pebble stays on its burrow, which doesn't count as covered" {
  maker = make_from_here(play(8, [:swing(2, 2)]))
  expect maker.verdict() == "Par 3" and not maker.tab.is_visible(covered)
  expect maker.content(6, 4) == "a pebble on a burrow."
}

test "the page says that covered ground is now sand, until the first pick" {
  set_time_limit(120s)
  maker = make_from_here(play(11, [:swing(2, 2), :flip(0, 4)]))
  expect maker.content(8, 4) == "a pebble." and maker.content(8, 6) == "a burrow."
  expect maker.content(7, 3) == "a beetle." and count_of(maker, 'b') == 1
  maker.tab.click("Stone")
  expect maker.tab.is_visible(covered) and maker.verdict() == "Par 2"
  maker.pick(1, 1)
  expect not maker.tab.is_visible(covered) and maker.verdict() == "No par yet"
}

test "Undo stops at the layout that the editor opened on, and a reload keeps an edit" {
  set_time_limit(120s)
  player = play(4, [:swing(1, 2), :flip(0, 3)])
  tab = player.tab
  tab.click("Undo")
  maker = make_from_here(player)
  expect maker.content(1, 1) == "the snake's head." and maker.verdict() == "Par 2"
  tab.type("Name", "Mine")
  expect tab.is_disabled("Undo") and tab.is_enabled("Save")
  maker.put("Stone", 1, 6)
  expect tab.is_disabled("Save")
  tab.reload()
  expect maker.content(1, 1) == "the snake's head." and maker.content(1, 6) == "a stone."
  expect maker.find_par() == "Par 2"
  tab.click("Leave")
  tab.click("Lose my edits")
  expect player.title() == "4. Sidewinding" and player.moves() == "1"
  expect make_from_here(player).content(1, 6) == "sand."
}

// In each of these, what's left of the level's par is 3.
test "the par is the fewest moves that win, after a wasted move or with the shade covered" {
  set_time_limit(120s)
  for (number, move, par) in [(7, Move.flip(0, 2), "Par 4"), (9, Move.flip(0, 5), "Par 5")] {
    maker = make_from_here(play(number, [move]))
    expect maker.verdict() == par
    maker.tab.type("Name", "Mine")
    maker.tab.click("Save")
    maker.tab.click(css(".made .tile", showing: par))
    wait_for_search()
    expect maker.tab.texts(css("header h2, #par")) == ["Mine", par[4..]]
  }
}

test "the search that starts by itself says nothing once it's cancelled or overtaken" {
  set_time_limit(120s)
  player = play(7, [:flip(0, 5)])
  tab = player.tab
  for way in ["Cancel", "Leave", "an edit"] {
    maker = open_editor(player)
    expect maker.verdict() == "Working it out…"
    if way == "an edit" { maker.pick(1, 1) } else { tab.click(way) }
    if way == "Leave" { _ = editing.open_on(tab, maker.layout) }
    wait(1s)
    expect maker.verdict() == "No par yet"
    if way == "an edit" { tab.click("Undo") }
    tab.click("Leave")
  }
}

test "a reload keeps the position's layout, but not its par or the message" {
  set_time_limit(120s)
  player = play(11, [:swing(2, 2), :flip(0, 4)])
  maker = make_from_here(player)
  maker.tab.reload()
  wait(1s)
  expect maker.verdict() == "No par yet" and not maker.tab.is_visible(covered)
  expect maker.content(8, 4) == "a pebble."
  maker.tab.click("Leave")
  expect player.moves() == "2"
}

test "a dune's game keeps its position, its count, its Undo and its Redo" {
  set_time_limit(240s)
  player = playing.open_dune(playing.start().tab, "2027-03-01")
  tab = player.tab
  tab.set_reduced_motion(true)
  player.play(player.level.route[..3])
  tab.click("Undo")
  game = tab.stored(:local, game_key)
  _ = make_from_here(player)
  press_each(tab, "z z y r")
  tab.type("Name", "Mine")
  tab.click("Save")
  expect tiles_in(tab)[0] == "Mine" and tab.stored(:local, game_key) == game
  for (button, count) in [
    ("Undo", "1"), ("Undo", "0"), ("Redo", "1"), ("Redo", "2"), ("Redo", "3"),
  ] {
    tab.click(button)
    expect player.moves() == count
  }

  var desert = player.level.start()
  for move in player.level.route[..3] { desert = desert.after(move) else panic("it was refused") }
  _ = player.follow_hint(desert)
  expect tab.is_visible("Shade in 4 moves")
}

test "a move that's still in the air counts as made" {
  player = playing.start_level(3)
  player.play([:flip(0, 7)])
  expect player.tab.texts(css("#beetles")) == ["0 of 3"]
  maker = make_from_here(player)
  expect maker.verdict() == "Par 1" and count_of(maker, 'b') == 0
}

test "an Enter within half a second of the one that saved opens nothing, and a later one the tile" {
  set_time_limit(120s)
  player = play(7, [:flip(0, 5)])
  tab = player.tab
  expect make_from_here(player).verdict() == "Par 3"
  tab.type("Name", "Halfway")
  pause = each(100ms, 490ms, 1s)
  tab.press("enter")
  wait(pause)
  tab.press("enter")
  wait_for_search()
  if pause == 1s {
    expect tab.texts(css("h2, #moves, #par")) == ["Halfway", "0", "3"]
    return
  }

  expect tab.texts(css("dialog h2")) == ["Levels"] and tiles_in(tab) == ["Halfway", "Par 3"]
  expect player.title() == "7. Room for Two" and player.moves() == "1"
  tab.reload()
  expect player.title() == "7. Room for Two" and player.moves() == "1"
}
