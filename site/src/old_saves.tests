// What an earlier version of the page saved, letter for letter, has to go on opening.
import test_tabs
import ./browsing
import ./making/editing { Maker, tiles_in }
import ./making/samples

with test_tabs

const saved = [
  (
    "sidewinder-steps",
    `{"fewest_moves":{"Made, with par 1:  . . O . . .\n . . . b ~ ~ .\n. . . . ~ ~ . .\n 6 5 . . # . .\n. . 4 3 2 1 . .\n . . . . . . #":1},"last_played":"","is_muted":false}`,
  ),
  (
    "sidewinder-steps-game",
    `{"level":"Made, with par 1:  . . O . . .\n . . . b ~ ~ .\n. . . . ~ ~ . .\n 6 5 . . # . .\n. . 4 3 2 1 . .\n . . . . . . #","moves":[{"swing":[3,1]}],"link":"ssosss-sssbhhs-sssshhss-65ssxss-ss4321ss-ssssssx.R2lmdA.2ac471c8"}`,
  ),
  (
    "sidewinder-steps-level/ssosss-sssbhhs-sssshhss-65ssxss-ss4321ss-ssssssx",
    `{"name":"Gift","par":1,"order":1,"checksum":"f37a3ca7"}`,
  ),
  (
    "sidewinder-steps-editor",
    "ssosss-sssbhhs-sssshhss-65ssxss-ss4321ss-ssssssx xsosss-sssbhhs-sssshhss-65ssxss-ss4321ss-ssssssx",
  ),
]

test "the edits, the game, the tile and the best that were saved before all come back" {
  tab = browsing.new_tab()
  for (key, text) in saved { tab.store(:local, key, text) }
  expect browsing.heading_at(tab, "/") == ["Make a level"]
  expect Maker { tab, layout: samples.of_level(1) }.content(1, 1) == "a stone."
  for button in ["Leave", "Lose my edits"] { tab.click(button) }
  expect browsing.heading(tab) == ["Gift", "1", "1"]
  expect tiles_in(tab) == ["Gift", "Best 1, par 1"]
}
