// What a reload brings back.
import test_tabs { css }
import ./browsing { game_key, scores_key }
import ./playing { Player }

with test_tabs

// Opens level 3, and flips between segments 1 and 8.
fn start_with_flip() -> Player {
  player = playing.start_level(3)
  player.move((7, 4), (2, 4))
  player
}

// The title, the count and the beetles that are home.
fn tally(player: Player) -> List<Text> { player.tab.texts(css("header h2, #moves, #beetles")) }

test "an unfinished game comes back and can be won, and a won one doesn't come back" {
  set_time_limit(120s)
  player = start_with_flip()
  tab = player.tab
  tab.reload()
  expect tally(player) == ["3. The Whole Length", "1", "3 of 3"] and tab.is_disabled("Redo")
  player.move((6, 6), (8, 6))
  expect tab.is_visible("Shade in 2 moves")
  tab.reload()
  expect tally(player) == ["3. The Whole Length", "0", "0 of 3"]
  expect playing.scores_in(tab).1[2] == "Best 2, par 2"
}

test "a move that came back can be undone for good, and opening another level drops the game" {
  set_time_limit(120s)
  player = start_with_flip()
  tab = player.tab
  tab.reload()
  tab.click("Undo")
  expect tally(player) == ["3. The Whole Length", "0", "0 of 3"] and tab.is_disabled("Undo")
  tab.reload()
  expect player.moves() == "0"

  player.move((7, 4), (2, 4))
  _ = playing.open_level(tab, 4)
  tab.reload()
  expect tally(player) == ["4. Sidewinding", "0"]
}

test "a dune with a move in it comes back on a later day, until it's restarted" {
  set_time_limit(120s)
  tab = playing.start_level(3).tab
  player = playing.open_dune(tab, "2027-03-01")
  player.play([:swing(2, 4)])
  playing.come_back(tab, 24h)
  expect player.title() == "Dune of 2027-03-01" and player.moves() == "1"
  tab.click("Restart")
  tab.reload()
  expect player.title() == "3. The Whole Length" and player.moves() == "0"
}

test "a damaged game is dropped whole and silently, and the scores stay as they were" {
  set_time_limit(120s)
  first = playing.start()
  first.follow_route()
  tab = first.tab
  player = playing.open_level(tab, 3)
  player.move((7, 4), (2, 4))
  saved = tab.stored(:local, game_key) else panic("no game was saved")
  expect saved == `{"level":"The Whole Length","moves":[{"flip":[0,7]}]}`
  scores = tab.stored(:local, scores_key)
  tab.click("Restart")
  fresh = tab.screen().replace("[Undo]", "[Undo, disabled]")

  for (good, bad) in [
    (`{"flip":[0,7]}`, `{"swing":[98,1]}`),
    (`{"flip":[0,7]}`, `{"flip":[0,7]},{"swing":[98,1]}`),
    (`{"flip":[0,7]}`, `{"flip":[0,7]},{"swing":[2,6]}`),
    (`{"flip":[0,7]}`, `{"flip":[0,7]},{"flip":[-9223372036854775808,9223372036854775807]}`),
    (`{"flip":[0,7]}`, `{"flip":[0,7]},{"swing":[2,1]}`),
    (`{"flip":[0,7]}`, `{"flip":[0,7]},{"swing":[2,1]},{"swing":[2,5]}`),
    (`The Whole Length","moves":[{"flip":[0,7]}`, `The Flip","moves":[`),
    ("The Whole Length", "Nowhere"),
    ("The Whole Length", "Dune of 2027-02-30"),
    ("]}]}", "]}"),
  ] {
    tab.store(:local, game_key, saved.replace(good, bad))
    tab.reload()
    expect tab.screen() == fresh
    expect tab.stored(:local, scores_key) == scores
  }

  expect playing.scores_in(tab).1[..3] == ["Best 1, par 1", "Par 2", "Par 2"]
}

test "if the storage is full, a move that was undone doesn't come back" {
  set_time_limit(120s)
  player = start_with_flip()
  player.move((7, 4), (2, 4))
  player.tab.set_storage_full(true)
  player.tab.click("Undo")
  expect player.moves() == "1"
  player.tab.reload()
  expect player.moves() == "0"
}

test "a tile goes on with the game that another tab began after this one was opened" {
  set_time_limit(120s)
  tab = playing.start_level(2).tab
  other = playing.start_level(7)
  other.play([:flip(0, 5)])
  other.tab.close()
  player = playing.open_level(tab, 7)
  expect player.moves() == "1"
  tab.reload()
  expect player.title() == "7. Room for Two" and player.moves() == "1"
}
