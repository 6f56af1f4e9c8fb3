import test_tabs { css }
import ../browsing
import ../playing
import ../pointing { Pointing }
import ./editing { Maker }
import ./samples

with test_tabs

test "a reload keeps the editor, and leaving it goes back to the unfinished game" {
  set_time_limit(120s)
  player = playing.start_level(3)
  tab = player.tab
  player.move((7, 4), (2, 4))
  maker = editing.open_on(tab, samples.of_level(3))
  tab.reload()
  expect maker.content(3, 2) == "the snake." and maker.content(2, 5) == "a beetle."
  maker.put("Stone", 1, 1)
  tab.reload()
  expect maker.content(1, 1) == "a stone." and tab.is_disabled("Undo")
  tab.click("Leave")
  tab.click("Lose my edits")
  for _ in 0..2 {
    expect player.title() == "3. The Whole Length" and player.moves() == "1"
    expect player.color_at(1, 1).r > 200
    tab.reload()
  }

  expect playing.start().title() == "3. The Whole Length"
}

test "each tab's editor outlasts what other tabs do, and a closed tab's edits come back" {
  set_time_limit(120s)
  (idle, first, second) = (playing.start(), editing.start_from(2), editing.start_from(3))
  first.put("Stone", 1, 1)
  second.put("Beetle", 1, 1)
  for tab in [idle.tab, first.tab] { tab.reload() }
  expect idle.title() == "3. The Whole Length" and first.content(1, 1) == "a stone."

  second.pick(2, 1)
  first.tab.click("Leave")
  first.tab.click("Lose my edits")
  second.tab.close()
  third = Maker { ..second, tab: playing.start().tab }
  expect third.content(2, 1) == "a beetle."
}

test "a damaged draft is dropped" {
  maker = editing.start_from(1)
  text = maker.tab.stored(:session, browsing.draft_key) else panic("no draft is kept")
  maker.tab.store(:session, browsing.draft_key, text[..text.size - 1])
  maker.tab.reload()
  expect maker.tab.texts(css("h2")) == ["1. First Shade"]
}
