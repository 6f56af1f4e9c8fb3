import json
import test_tabs { BrowserTab, css, wait }
import ./browsing
import ./levels { levels }
import ./playing { Player }
import ./pointing { Pointing }

with test_tabs

// Wastes pairs of moves by swinging the tail out and back, and then wins the first level.
fn win_first_level(player: Player, wasted_pairs: Int = 0) {
  for _ in 0..wasted_pairs {
    player.move((2, 4), (2, 3))
    player.move((2, 4), (1, 4))
  }

  player.move((4, 5), (5, 3))
}

fn verdict(tab: BrowserTab) -> (Text, List<Text>) {
  (tab.name_of(css(".victory .stars")), tab.texts(css(".victory h2, .victory p")))
}

test "a win is scored against par, and only the best score is kept" {
  set_time_limit(120s)
  player = playing.start()
  tab = player.tab
  win_first_level(player, wasted_pairs: 2)
  expect verdict(tab)
    == ("1 of 3 stars", ["Shade in 5 moves", "Do it in 4 for two stars, or 1 for three."])
  tab.click("Play again")
  win_first_level(player, wasted_pairs: 1)
  expect verdict(tab) == ("2 of 3 stars", ["Shade in 3 moves", "Do it in 1 for three stars."])
  tab.click("Play again")
  win_first_level(player, wasted_pairs: 2)

  tab.reload()
  tab.click("Levels")
  expect tab.texts(css(".tile small"))[..2] == ["Best 3, par 1", "Par 2"]
  expect tab.texts(css("dialog .note")) == ["2 of 54 stars"]
  expect tab.count(css(".tile .earned")) == 2
}

test "Next level goes on with a clean slate, and a reload comes back to it" {
  player = playing.start()
  tab = player.tab
  win_first_level(player)
  expect verdict(tab) == ("3 of 3 stars", ["Shade in 1 move", "It can't be done in fewer."])
  tab.click("Next level")
  expect tab.texts(css("h2")) == ["2. The Flip"]
    and player.moves() == "0"
    and tab.is_disabled("Undo")
  tab.reload()
  expect tab.texts(css("h2")) == ["2. The Flip"]
}

test "a win counts even if the player leaves while the snake is in the air" {
  player = playing.start()
  player.pick(4, 5)
  player.pick(5, 3)
  expect player.tab.count(css(".victory")) == 0
  player.tab.click("Levels")
  player.tab.click(css(".tile", showing: "The Kiln"))
  wait(2s)
  expect player.tab.count(css(".victory")) == 0
  player.tab.click("Levels")
  expect player.tab.texts(css("dialog .note")) == ["3 of 54 stars"]
}

test "the beetles that are home are counted as they arrive, and Undo brings them out" {
  player = playing.start_level(3)
  expect player.tab.texts(css("#beetles")) == ["0 of 3"]
  player.pick(7, 4)
  player.pick(2, 4)
  expect player.tab.texts(css("#beetles")) == ["0 of 3"]
  wait(2s)
  expect player.tab.texts(css("#beetles")) == ["3 of 3"]
  expect player.advice() == "Every beetle is home. Now get your head into the shade."
  player.tab.click("Undo")
  expect player.tab.texts(css("#beetles")) == ["0 of 3"]
}

test "saved text that can't be read is no obstacle" {
  tab = browsing.new_tab()
  tab.store(:local, browsing.scores_key, "[oops")
  tab.visit("/")
  expect tab.texts(css("h2")) == ["1. First Shade"]
}

test "scores that were saved before are read, and outlast every other kind of save" {
  tab = browsing.new_tab()
  scores = `"fewest_moves":{"First Shade":4,"The Flip":2}`
  tab.store(:local, browsing.scores_key, "\{{scores},\"last_played\":\"The Flip\"}")
  tab.visit("/")
  expect tab.texts(css("h2")) == ["2. The Flip"]
  tab.click("Sound")
  tab.click("Levels")
  tab.click(css(".tile", showing: "The Kiln"))
  tab.reload()
  tab.click("Levels")
  expect tab.texts(css(".tile small"))[..3] == ["Best 4, par 1", "Best 2, par 2", "Par 2"]
}

test "a worse win doesn't replace a score from another tab that this one hasn't heard of" {
  set_time_limit(120s)
  player = playing.start()
  player.tab.store(
    :local,
    browsing.scores_key,
    `{"fewest_moves":{"First Shade":1}}`,
    is_heard: false,
  )
  win_first_level(player, wasted_pairs: 1)
  expect verdict(player.tab).0 == "2 of 3 stars"
  player.tab.reload()
  player.tab.click("Levels")
  expect player.tab.texts(css(".tile small"))[0] == "Best 1, par 1"
}

test "turning the sound off is remembered" {
  tab = playing.start().tab
  expect tab.attribute("Sound", "aria-pressed") == "true"
  tab.click("Sound")
  tab.reload()
  expect tab.attribute("Sound", "aria-pressed") == "false"
}

test "today's dune doesn't take the player's place in the levels" {
  tab = playing.start_level(3).tab
  tab.click("Levels")
  tab.click(css(".tile", showing: "Today's dune"))
  expect tab.texts(css("h2")) == ["Dune of 2027-03-01"] and tab.texts(css("#par")) == ["4"]
  tab.reload()
  expect tab.texts(css("h2")) == ["3. The Whole Length"]
}

test "today's dune goes by the player's own date" {
  // It's just after nine in the morning in Greenwich, and so still the day before in Hawaii.
  tab = browsing.new_tab()
  tab.set_time_zone("Pacific/Honolulu")
  tab.visit("/")
  tab.click("Levels")
  tab.click(css(".tile", showing: "Today's dune"))
  expect tab.texts(css("h2")) == ["Dune of 2027-02-28"]
}

test "a dune's win shows on its own tile, and on no other day's" {
  set_time_limit(120s)
  tab = playing.start(is_still: true).tab
  playing.open_dune(tab, "2027-03-01").follow_route()
  tab.reload()
  (total, tiles) = playing.scores_in(tab)
  expect total == "0 of 54 stars" and tiles[18] == "Best 4, par 4"
  expect stars_on_dune(tab) == "3 of 3 stars"

  playing.come_back(tab, 24h)
  expect playing.scores_in(tab).1[18] == "Par 4" and stars_on_dune(tab) == "0 of 3 stars"
}

test "each win is saved under the title that it was played under, whatever the day" {
  set_time_limit(240s)
  tab = playing.start(is_still: true).tab
  var wins = Map<Text, Int>()
  for today in ["2027-03-01", "2027-03-02", "2027-03-03"] {
    // The last move is made on the next day, in the game that comes back.
    player = playing.open_dune(tab, today)
    (route, title) = (player.level.route, player.title())
    player.play(route[..3])
    playing.come_back(tab, 24h)
    var desert = player.level.start()
    for move in route[..3] { desert = desert.after(move) else panic("a move was refused") }
    player.hold(desert, route[3])
    tab.pointer_up()
    wins[title] = 4

    kept = json.parse(tab.stored(:local, browsing.scores_key) else panic("nothing is saved"))
    expect kept.at("fewest_moves").json() == json.encode(wins)
  }
}

fn stars_on_dune(tab: BrowserTab) -> Text {
  tab.click("Levels")
  stars = tab.name_of(css(".tiles:nth-of-type(4) .stars"))
  tab.click("Close")
  stars
}

test "two tabs keep each other's wins" {
  set_time_limit(120s)
  first = playing.start()
  second = playing.start_level(3)
  second.move((7, 4), (2, 4))
  win_first_level(first)
  second.move((6, 6), (8, 6))
  first.tab.click("Levels")
  expect first.tab.texts(css("dialog .note")) == ["6 of 54 stars"]
}

test "every level can be won in par with the mouse, one after another" {
  set_time_limit(360s)
  tab = playing.start(is_still: true).tab
  for index, level in levels {
    Player { tab, level }.follow_route()
    tab.click(if index < levels.size - 1 { "Next level" } else { "See all levels" })
  }

  expect tab.texts(css("dialog .note")) == ["54 of 54 stars"]
  expect tab.texts(css(".tile small"))
    == levels.map(level => "Best {level.par()}, par {level.par()}") + ["Par 4"]
}
