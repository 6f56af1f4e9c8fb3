// What the page makes of saved scores that are damaged.
import json
import random { Rng }
import test_tabs { css, wait }
import ./browsing { gift_link, link_to, press_each, scores_key, wait_for_search }
import ./levels { levels }
import ./making/editing
import ./making/samples { five_mover }
import ./playing { Player }
import ./pointing { Pointing }

with test_tabs

const message = "Some saved scores couldn't be read."

fn start_with_scores(saved: Str, address: Str = "/") -> Player {
  tab = browsing.new_tab()
  tab.store(:local, scores_key, saved)
  tab.visit(address)
  Player { tab, level: levels[0] }
}

test "a bad sound switch costs no scores" {
  player = start_with_scores(
    `{"fewest_moves":{"First Shade":1,"The Flip":2},"last_played":"The Flip","is_muted":"no"}`
  )
  tab = player.tab
  expect playing.scores_in(tab).0 == "6 of 54 stars"
  expect player.title() == "2. The Flip" and tab.attribute("Sound", "aria-pressed") == "true"
  expect not tab.is_visible(message)
}

test "a bad best counts as none, the page says so, and a real win replaces it" {
  set_time_limit(120s)
  bad = each("-5", "1", `"two"`)
  tab = start_with_scores(
    `{"fewest_moves":{"First Shade":1,"The Flip":BAD}}`.replace("BAD", bad)
  ).tab
  (total, tiles) = playing.scores_in(tab)
  expect total == "3 of 54 stars" and tiles[1] == "Par 2"
  expect tab.is_visible(message)

  tab.set_reduced_motion(true)
  playing.open_level(tab, 2).follow_route()
  expect tab.is_visible("Shade in 2 moves")
  tab.reload()
  expect not tab.is_visible(message)
  expect playing.scores_in(tab).1[1] == "Best 2, par 2"
}

// Values that are no good as a best, a switch or a level.
const junk = ["-5", "0", "9.5", "1e99", `"9"`, `""`, "null", "[9]", `{"best":9}`]

fn any_junk(edit rng: Rng) -> Text { junk[rng.below(junk.size)] }

// Each tile's level and par, in the order of the Levels dialog.
fn pars() -> List<(Text, Int)> {
  levels.map(level => (copy level.name, level.par())) + [("Dune of 2027-03-01", 4)]
}

// Saved text with some parts damaged, and what the page should make of it.
data Drawn { text: Text, tiles: List<Text>, is_best_lost: Bool, level: Int, is_muted: Bool }

fn draw(edit rng: Rng, strangers: Str) -> Drawn {
  var bests: List<Text> = [strangers], tiles = List<Text>(), is_best_lost = false
  damage_rate = if rng.chance(0.5) { 0.2 } else { 0.0 }
  for (name, par) in pars() {
    if rng.chance(damage_rate) {
      bests.push("\"{name}\":{if rng.chance(0.5) { "{par - 1}" } else { any_junk(edit rng) }}")
      tiles.push("Par {par}")
      is_best_lost = true
    } else if rng.chance(0.6) {
      best = par + rng.below(3)
      bests.push("\"{name}\":{best}")
      tiles.push("Best {best}, par {par}")
    } else {
      tiles.push("Par {par}")
    }
  }

  (has_level, is_muted) = (rng.chance(0.5), rng.chance(0.5))
  level = if has_level { rng.below(levels.size) } else { 0 }
  var fields: List<Text> = [
    "\"fewest_moves\":\{{bests.join(",")}\}",
    "\"last_played\":{if has_level { json.quote(levels[level].name) } else { any_junk(edit rng) }}",
    "\"is_muted\":{if is_muted { "true" } else { any_junk(edit rng) }}",
  ]
  rng.shuffle(edit fields)
  Drawn { text: "\{{fields.join(",")}\}", tiles, is_best_lost, level, is_muted }
}

test "whatever is damaged, every good part is kept, and a lost best is told of just once" {
  set_time_limit(240s)
  player = playing.start()
  tab = player.tab
  var rng = random.new(1), losses = 0
  for _ in 0..12 {
    stranger = any_junk(edit rng)
    drawn = draw(edit rng, "\"Atlantis\":1,\"Dune of 2027-02-30\":{stranger}")
    tab.store(:local, scores_key, drawn.text)
    tab.reload()
    expect playing.scores_in(tab).1 == drawn.tiles
    expect player.title().ends_with(levels[drawn.level].name)
    expect tab.attribute("Sound", "aria-pressed") == "{not drawn.is_muted}"
    expect tab.is_visible(message) == drawn.is_best_lost
    if drawn.is_best_lost { losses += 1 }

    if rng.chance(0.5) { tab.click("Sound") }
    tab.reload()
    expect not tab.is_visible(message) and playing.scores_in(tab).1 == drawn.tiles
    saved = json.parse(tab.stored(:local, scores_key) else panic("nothing is saved"))
    expect saved.at("fewest_moves").at("Atlantis").json() == "1"
    expect saved.at("fewest_moves").at("Dune of 2027-02-30").json() == stranger
  }

  expect 3 <= losses <= 9
}

test "text with no scores to be found in it is told of just once, and put aside" {
  set_time_limit(120s)
  tab = playing.start().tab
  expect not tab.is_visible(message)
  for text in ["[oops", "", "null", "[]", `{"fewest_moves":{"First Sh`, `{"fewest_moves":[1]}`] {
    tab.store(:local, scores_key, text)
    tab.reload()
    expect tab.is_visible(message)
    tab.reload()
    expect not tab.is_visible(message)
    expect tab.stored(:local, "sidewinder-steps.unread") == text
  }
}

test "the message stays until the first pick or change of level, and the board doesn't move" {
  set_time_limit(120s)
  player = start_with_scores(`{"fewest_moves":{"The Flip":1}}`)
  tab = player.tab
  place = player.pixel(4, 5)
  player.point_at(4, 5)
  press_each(tab, "right escape h r m")
  _ = playing.open_level(tab, 1)
  expect tab.is_visible(message)

  match each(0, 1, 2) {
    0 => player.pick(4, 5)
    1 => press_each(tab, "right enter")
    else => _ = playing.open_dune(tab, "2027-03-01")
  }

  expect not tab.is_visible(message) and player.pixel(4, 5) == place
}

test "a best that's damaged while the page is open isn't saved over without a word" {
  set_time_limit(120s)
  player = playing.start()
  tab = player.tab
  tab.store(:local, scores_key, `{"fewest_moves":{"The Flip":1,"The Kiln":4}}`, is_heard: false)
  match each(0, 1, 2) {
    0 => tab.click("Sound")
    1 => player.follow_route()
    else => _ = playing.open_level(tab, 2)
  }

  expect tab.is_visible(message)
  tiles = playing.scores_in(tab).1
  expect tiles[1] == "Par 2" and tiles[10] == "Best 4, par 4"
}

test "damage that there's no room to mend is told of just once in a visit" {
  player = playing.start()
  tab = player.tab
  tab.store(:local, scores_key, "[oops")
  tab.set_storage_full(true)
  tab.reload()
  expect tab.is_visible(message)
  player.pick(4, 5)
  tab.click("Sound")
  expect not tab.is_visible(message)
}

test "a visit that begins at a link tells of lost scores with the link's level, until the first pick" {
  set_time_limit(120s)
  (saved, total) = each(
    (`{"fewest_moves":{"First Shade":1,"The Flip":"2"}}`, "3 of 54 stars"),
    (`{"fewest_moves":{"First Shade":1,"The Flip":2`, "0 of 54 stars"),
  )
  player = start_with_scores(saved, address: gift_link)
  tab = player.tab
  wait_for_search()
  expect player.title() == "Gift" and tab.is_visible(message)
  expect playing.scores_in(tab).0 == total and tab.is_visible(message)
  player.pick(4, 5)
  expect player.advice().contains("is planted") and not tab.is_visible(message)
  tab.reload()
  expect not tab.is_visible(message)
}

// What the last visit left open, and what the player does first in this one.
type Left = nothing | numbered_game | made_game | editor
type Opening = plain | link | cancelled_link | bad_link | save_and_play

fn leave(left: Left) {
  player = playing.start()
  if left == :made_game { player.tab.visit(link_to("Five", five_mover())) }
  wait_for_search()
  if left is :numbered_game | :made_game { player.play([:swing(3, 1)]) }
  if left == :editor { editing.open_on(player.tab, five_mover()).put("Stone", 1, 1) }
  player.tab.close()
}

test "however a visit begins, a loss is told of with the first board, until the next change of level" {
  set_time_limit(120s)
  (left, opening) = (Left.all[each(0..4)], Opening.all[each(0..5)])
  if opening == :save_and_play and left != :editor { return }
  leave(left)
  address = match opening {
    :link | :cancelled_link => gift_link
    :bad_link => "/#oops"
    else => "/"
  }

  player = start_with_scores("[oops", address: address)
  tab = player.tab
  if opening == :cancelled_link { tab.click("Cancel") }
  wait_for_search()
  if opening == :save_and_play {
    editing.Maker { tab, layout: five_mover() }.save_as("Mine")
    tab.click(css(".made .tile"))
  } else if left == :editor {
    if opening != :link { tab.click("Leave") }
    tab.click("Lose my edits")
  }

  wait(500ms)
  expect tab.is_visible(message) and (player.title() == "Gift") == (opening == :link)
  if opening == :link {
    tab.visit(link_to("Five", five_mover()))
  } else {
    _ = playing.open_level(tab, 2)
  }

  wait_for_search()
  expect not tab.is_visible(message)
}
