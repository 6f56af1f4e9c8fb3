// Saving a made level, and playing it from its tile.
import test_tabs { css, wait }
import ../browsing { heading_after_reload, store_tile, tile_key, wait_for_search }
import ../playing
import ../pointing { Pointing }
import ../snake { Move }
import ../words
import ./editing { make_five_mover, tiles_in }
import ./samples { detour, five_mover }

with test_tabs

const five_moves: List<Move> = [:swing(3, 1), :swing(4, 1), :flip(0, 5), :swing(2, 2), :swing(1, 5)]

test "a made level has its own best, which outlasts a new name and its tile" {
  set_time_limit(240s)
  tab = playing.start(is_still: true).tab
  playing.open_level(tab, 1).follow_route()
  make_five_mover(tab, "First Shade")
  expect tab.is_focused(css(".made .tile")) and tab.name_of(css(".made .stars")) == "0 of 3 stars"
  expect tiles_in(tab) == ["First Shade", "Par 5"]

  player = editing.play(tab, "First Shade", five_mover())
  expect tab.texts(css("h2, #moves, #par")) == ["First Shade", "0", "5"]
  player.play(five_moves)
  expect tab.is_visible("Shade in 5 moves") and tab.is_visible("See all levels")
  tab.reload()
  (total, lines) = playing.scores_in(tab)
  expect total == "3 of 54 stars"
    and lines[0] == "Best 1, par 1"
    and lines[19..] == ["Best 5, par 5"]

  make_five_mover(tab, "  Горячий <b>&#%  ")
  expect tab.name_of(css(".made .stars")) == "3 of 3 stars"
  expect tiles_in(tab) == ["Горячий <b>&#%", "Best 5, par 5"]

  _ = playing.open_level(tab, 2)
  for button in ["Levels", "Remove", "Remove it"] { tab.click(button) }
  tab.reload()
  expect tiles_in(tab).is_empty()
  make_five_mover(tab, "Back")
  expect tiles_in(tab) == ["Back", "Best 5, par 5"]
}

test "the newest tile is first, a renamed one keeps its place, and other tabs see both" {
  set_time_limit(240s)
  (tab, other) = (playing.start(is_still: true).tab, playing.start(is_still: true).tab)
  make_five_mover(tab, "Same")
  editing.open_on(other, samples.of_level(1)).save_as("Same")
  expect tiles_in(tab) == ["Same", "Par 1", "Same", "Par 5"]
  tab.click("Levels")
  tab.click(css(".made .tile", showing: "Par 5"))
  editing.open_on(tab, five_mover()).save_as("Renamed")
  expect tiles_in(tab) == ["Same", "Par 1", "Renamed", "Par 5"] and tiles_in(other) == tiles_in(tab)
  expect tab.texts(css("h2")) == ["Renamed"]
}

test "Remove asks first, takes just its own tile, and isn't offered for the level being played" {
  set_time_limit(120s)
  tab = playing.start(is_still: true).tab
  store_tile(tab, "Detour", detour(), 4)
  store_tile(tab, "Five", five_mover(), 5, order: 2)
  editing.play(tab, "Detour", detour()).follow_route()
  scores = tab.stored(:local, browsing.scores_key)
  for button in ["Levels", "Remove", "Keep it"] { tab.click(button) }
  expect tiles_in(tab) == ["Five", "Par 5", "Detour", "Best 4, par 4"]
  for button in ["Levels", "Remove", "Remove it"] { tab.click(button) }
  expect not tab.is_visible("Remove") and tiles_in(tab) == ["Detour", "Best 4, par 4"]
  expect tab.stored(:local, browsing.scores_key) == scores
}

test "Save needs a name, and the editor stays if there's no room" {
  set_time_limit(120s)
  maker = editing.start_from(1)
  tab = maker.tab
  expect maker.find_par() == "Par 1"
  for name in ["", "   ", "я".repeat(31)] {
    tab.type("Name", name)
    tab.press("enter")
    expect tab.is_disabled("Save")
  }

  expect maker.advice() == "That name is too long. It can have up to 30 characters."
  tab.type("Name", "я".repeat(30))
  tab.set_storage_full(true)
  tab.click("Save")
  expect tab.is_visible("There's no room to save this level.") and maker.verdict() == "Par 1"
  tab.set_storage_full(false)
  tab.click("Save")
  expect tiles_in(tab) == ["я".repeat(30), "Par 1"] and tab.count(css(".notice")) == 0
}

test "a damaged saved level is dropped alone" {
  set_time_limit(120s)
  tab = playing.start(is_still: true).tab
  store_tile(tab, "Detour", detour(), 4)
  store_tile(tab, "Five", five_mover(), 5, order: 2)
  tab.reload()
  expect tiles_in(tab) == ["Five", "Par 5", "Detour", "Par 4"]
  good = tab.stored(:local, tile_key(five_mover().code())) else panic("nothing is saved")
  tab.store(:local, tile_key(samples.of_level(1).code()), good)
  tab.store(:local, tile_key("oops"), good)
  for bad in ["", "null", good[..20], good.replace(":5", ":6"), good.replace("Five", " ")] {
    tab.store(:local, tile_key(five_mover().code()), bad)
    tab.reload()
    expect tiles_in(tab) == ["Detour", "Par 4"]
  }
}

test "a saved level that's forged with a wrong par can't be played" {
  set_time_limit(120s)
  tab = playing.start(is_still: true).tab
  store_tile(tab, "Detour", detour(), 4)
  walled_in = samples.put(detour(), :stone, 4, 1)
  for (layout, par) in [(five_mover(), 4), (five_mover(), 6), (walled_in, 4)] {
    store_tile(tab, "Forged", layout, par, order: 2)
    tab.reload()
    tab.click("Levels")
    tab.click(css(".made .tile", showing: "Forged"))
    wait_for_search()
    expect tab.is_visible("That level was damaged, and has been removed.")
    expect tab.texts(css("h2")) == ["1. First Shade"] and tiles_in(tab) == ["Detour", "Par 4"]
  }
}

test "the check before a level can be cancelled, and the game's keys do nothing meanwhile" {
  set_time_limit(120s)
  player = playing.start_level(3)
  tab = player.tab
  player.move((7, 4), (2, 4))
  store_tile(tab, "Detour", detour(), 4)
  tab.click("Levels")
  tab.click(css(".made .tile"))
  expect tab.is_visible("Checking the level…")
  tab.press("z")
  tab.click("Cancel")
  wait(1s)
  expect player.title() == "3. The Whole Length" and player.moves() == "1"
  expect editing.play(tab, "Detour", detour()).title() == "Detour"
}

test "an unfinished game in a made level outlasts a reload, a new name and the loss of its tile" {
  set_time_limit(120s)
  tab = playing.start_level(2).tab
  store_tile(tab, "Five", five_mover(), 5)
  _ = editing.play(tab, "Five", five_mover())
  expect heading_after_reload(tab) == ["2. The Flip", "0", "2"]

  tab.set_reduced_motion(true)
  editing.play(tab, "Five", five_mover()).play(five_moves[..2])
  expect heading_after_reload(tab) == ["Five", "2", "5"] and tab.is_disabled("Redo")
  maker = editing.open_on(tab, five_mover())
  _ = heading_after_reload(tab)
  maker.save_as("Renamed")
  tab.click(css(".made .tile"))
  expect heading_after_reload(tab) == ["Renamed", "2", "5"]

  tab.store(:local, tile_key(five_mover().code()), none)
  expect heading_after_reload(tab)[1..] == ["2", "5"]
  tab.click("Undo")
  expect heading_after_reload(tab)[1..] == ["1", "5"]
  tab.click("Undo")
  expect heading_after_reload(tab) == ["2. The Flip", "0", "2"]
}

test "a saved game whose made level is damaged or forged is dropped silently" {
  set_time_limit(120s)
  tab = playing.start(is_still: true).tab
  store_tile(tab, "Five", five_mover(), 5)
  editing.play(tab, "Five", five_mover()).play(five_moves[..1])
  saved = tab.stored(:local, browsing.game_key) else panic("no game is saved")
  link = Design { name: "Five", layout: five_mover() }.to_link()
  for (good, bad) in [
    ("par 5", "par 6"),
    (link[..], link[1..]),
    (link[..], Design { name: "Five", layout: samples.of_level(1) }.to_link()[..]),
    ("[3,1]", "[9,1]"),
  ] {
    tab.store(:local, browsing.game_key, saved.replace(good, bad))
    expect heading_after_reload(tab) == ["1. First Shade", "0", "1"]
      and tab.count(css(".notice")) == 0
  }

  tab.store(:local, browsing.game_key, saved)
  expect heading_after_reload(tab) == ["Five", "1", "5"]
}

test "an Enter that's held on Save doesn't go on to open the level, and so drop the game" {
  set_time_limit(120s)
  player = playing.start_level(3)
  tab = player.tab
  player.move((7, 4), (2, 4))
  _ = editing.open_on(tab, samples.of_level(3)).find_par()
  tab.type("Name", "Mine")
  tab.key_down("enter")
  wait(each(30ms, 1s))
  tab.key_repeat("enter")
  tab.key_up("enter")
  expect tiles_in(tab) == ["Mine", "Par 2"] and player.moves() == "1"
}

test "a snake of any length can be played, with its hint and its flights" {
  set_time_limit(240s)
  tab = playing.start().tab
  open = samples.put(samples.of_level(1), :sand, 4, 2)
  for length in 4..=8 {
    layout = open.with_snake(List.filled_by(length, i => samples.spot_of(open, i + 1, 5)))
      else panic("the snake doesn't fit")
    route = samples.solved(layout).route
    store_tile(tab, "Length {length}", layout, route.size, order: length)
    player = editing.play(tab, "Length {length}", layout)
    var desert = layout.start()
    for move in route {
      tab.click("Hint")
      expect player.advice().starts_with(words.name_of(desert.snake, move))
      player.hold(desert, move)
      tab.pointer_up()
      wait(1.75s)
      desert = desert.after(move) else panic("a move was refused")
    }

    expect tab.is_visible("It can't be done in fewer.")
  }
}
