// The lines over the board, when lost scores and something else are both to be told of.
import test_tabs { BrowserTab, css }
import ./browsing { scores_key }
import ./making/editing
import ./making/samples
import ./playing

with test_tabs

const loss = "Some saved scores couldn't be read."
const refusal = "That link isn't a level."

const damaged_scores = `{"fewest_moves":{"First Shade":1,"The Flip":"2"}}`

fn start_with_both() -> BrowserTab {
  tab = browsing.new_tab()
  tab.store(:local, scores_key, damaged_scores)
  tab.visit("/#oops")
  tab
}

fn lines_in(tab: BrowserTab) -> List<Text> { tab.texts(css(".stage [role=alert]")) }

test "lost scores are told of above a bad link, and both go at the first pick" {
  tab = start_with_both()
  for (width, height) in [(1280, 800), (320, 568)] {
    tab.resize(width, height)
    expect lines_in(tab) == [loss, refusal]
    boxes = tab.bounding_boxes(css(".stage [role=alert]"))
    expect boxes[0].y < boxes[1].y and not boxes[0].overlaps(boxes[1])
  }

  tab.press("right")
  expect lines_in(tab) == [loss, refusal]
  tab.press("enter")
  expect lines_in(tab).is_empty()
}

test "the editor shows neither line, and only the one on lost scores comes back after it" {
  tab = start_with_both()
  maker = editing.open_on(tab, samples.of_level(1))
  expect lines_in(tab).is_empty()
  maker.put("Stone", 1, 1)
  for button in ["Leave", "Lose my edits"] { tab.click(button) }
  expect lines_in(tab) == [loss]
  tab.press("right")
  expect lines_in(tab) == [loss]
  tab.press("enter")
  expect lines_in(tab).is_empty()
}

test "a loss that's found later goes above the other line, which alone gives way to the next" {
  tab = playing.start().tab
  tab.visit("/#oops")
  tab.store(:local, scores_key, damaged_scores, is_heard: false)
  tab.click("Sound")
  expect lines_in(tab) == [loss, refusal]

  browsing.store_tile(tab, "Forged", samples.five_mover(), 4)
  _ = editing.play(tab, "Forged", samples.five_mover())
  expect lines_in(tab) == [loss, "That level was damaged, and has been removed."]
}
