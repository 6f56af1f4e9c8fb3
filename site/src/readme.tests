// README.md's examples, step by step.
import test_tabs { wait }
import ./browsing { press_each }
import ./making/editing
import ./making/samples
import ./playing
import ./pointing { Pointing }

with test_tabs

test "the first level is won, and another is made and shared, just as the README shows" {
  set_time_limit(120s)
  player = playing.start()
  tab = player.tab
  press_each(tab, "right right right enter")
  expect player.advice().starts_with("Segment 3 is planted.")
  press_each(tab, "left left left")
  expect player.advice()
    == "Swing the head 60° counterclockwise around segment 3: 1 beetle goes home, the head reaches the shade."
  tab.press("enter")
  wait(2s)
  expect tab.is_visible("Shade in 1 move")

  maker = editing.open_on(tab, samples.of_level(1))
  maker.pick(4, 4)
  expect maker.content(5, 4) == "a stone." and maker.find_par() == "Par 5"
  tab.type("Name", "Five")
  for button in ["Save", "Copy link"] { tab.click(button) }
  link = "/#ssosss-sssbhhs-sssshhss-65sxxss-ss4321ss-ssssssx.Rml2ZQ.a464a489"
  expect tab.copied() is some(copied) and copied.ends_with(link)
  expect browsing.heading_at(browsing.new_tab(browser: "friend"), link) == ["Five", "0", "5"]
}
