// What the page makes of saved scores that are damaged.
import test_tabs { BrowserTab, open_blank_tab }
import ./levels { levels }
import ./playing { Player }

with test_tabs

const scores_key = "sidewinder-steps"
const message = "Some saved scores couldn't be read."

fn start_with(saved: Str) -> Player {
  tab = open_blank_tab()
  tab.resize(800, 560)
  tab.set_frame_rate(4)
  tab.store(:local, scores_key, saved)
  tab.visit("/")
  Player { tab, level: levels[0] }
}

test "a bad sound switch costs no scores" {
  player = start_with(
    `{"fewest_moves":{"First Shade":1,"The Flip":2},"last_played":"The Flip","is_muted":"no"}`
  )
  tab = player.tab
  expect playing.scores_in(tab).0 == "6 of 54 stars"
  expect player.title() == "2. The Flip" and tab.attribute("Sound", "aria-pressed") == "true"
  expect not tab.is_visible(message)
}

test "a bad best counts as none, the page says so, and a real win replaces it" {
  set_time_limit(120s)
  bad = each("-5", "1", `"two"`)
  tab = start_with(`{"fewest_moves":{"First Shade":1,"The Flip":BAD}}`.replace("BAD", bad)).tab
  (total, tiles) = playing.scores_in(tab)
  expect total == "3 of 54 stars" and tiles[1] == "Par 2"
  expect tab.is_visible(message)

  playing.open_level(tab, 2).follow_route()
  tab.reload()
  expect not tab.is_visible(message)
  expect playing.scores_in(tab).1[1] == "Best 2, par 2"
}
