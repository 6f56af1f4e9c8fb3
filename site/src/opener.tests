// Sharing a level by its link.
import test_tabs { BrowserTab, css, wait }
import ./browsing { heading, heading_after_reload, heading_at, link_to, new_tab, press_each }
import ./levels { levels }
import ./making/editing { tiles_in }
import ./making/samples { detour, of_level, put }
import ./playing { Player }

with test_tabs

const refusal = "That link isn't a level."

fn in_detour(tab: BrowserTab) -> Player {
  Player { tab, level: Level.of(samples.solved(detour()), "Detour") }
}

test "a link plays its level in another browser, and a reload doesn't open it afresh" {
  set_time_limit(240s)
  maker = editing.start_from(4)
  maker.put("Stone", 2, 1)
  maker.save_as("Detour")
  maker.tab.click("Copy link")
  copied = maker.tab.copied() else panic("nothing was copied")
  expect maker.tab.is_visible("Copied.") and copied.starts_with("http") and copied.size < 500
  link = "/#{copied.cut('#').1 else ""}"
  expect copied.ends_with(link)

  tab = new_tab(is_still: true, browser: "friend")
  player = in_detour(tab)
  expect heading_at(tab, link) == ["Detour", "0", "4"] and tiles_in(tab) == ["Detour", "Par 4"]
  player.play([:flip(0, 2)])
  expect heading_after_reload(tab) == ["Detour", "1", "4"]
  var desert = player.level.start().after(:flip(0, 2)) else panic("the flip was refused")
  for _ in 0..3 { desert = player.follow_hint(desert) }
  expect tab.is_visible("Shade in 4 moves")
  _ = playing.open_level(tab, 2)
  expect heading_after_reload(tab) == ["2. The Flip", "0", "2"]
  expect heading_at(tab, link) == ["Detour", "0", "4"]
    and tiles_in(tab) == ["Detour", "Best 4, par 4"]
}

test "a link that's cut short, or that the editor couldn't have made, changes nothing" {
  set_time_limit(240s)
  player = playing.start_level(3)
  tab = player.tab
  player.move((7, 4), (2, 4))
  link = link_to("Detour", detour())
  for bad in [
    link[..link.size - 1],
    link[..link.size - 10],
    "/#%E0%A4%A",
    link_to(" ", detour())[..],
    link_to("Detour", put(detour(), :stone, 4, 1))[..],
    link_to("Detour", put(of_level(1), :sand, 3, 1))[..],
  ] {
    other = new_tab(is_still: true)
    for each_tab in [tab, other] {
      expect heading_at(each_tab, bad) == ["3. The Whole Length", "1", "2"]
      expect each_tab.is_visible(refusal) and tiles_in(each_tab).is_empty()
    }

    expect heading_after_reload(other)[1] == "1" and not other.is_visible(refusal)
    other.close()
    press_each(tab, "right enter escape")
    expect not tab.is_visible(refusal)
  }
}

test "a link keeps my name for its layout and my game in it, and another level's drops that game" {
  set_time_limit(120s)
  tab = new_tab(is_still: true)
  _ = heading_at(tab, link_to("Detour", detour()))
  in_detour(tab).play([:flip(0, 2)])
  expect heading_at(new_tab(is_still: true), "/#oops") == ["Detour", "1", "4"]
  expect heading_at(new_tab(is_still: true), link_to("Theirs", detour())) == ["Detour", "1", "4"]
  expect heading_at(new_tab(is_still: true), link_to("Detour", of_level(1))) == ["Detour", "0", "1"]
  expect tiles_in(tab) == ["Detour", "Par 1", "Detour", "Par 4"]
  expect heading_after_reload(tab) == ["1. First Shade", "0", "1"]
}

test "a link plays even if there's no room to save its level" {
  set_time_limit(120s)
  tab = new_tab(is_still: true)
  tab.set_storage_full(true)
  expect heading_at(tab, link_to("Detour", detour())) == ["Detour", "0", "4"]
  expect tab.is_visible("There's no room to save this level.")
  expect tiles_in(tab) == ["Detour", "Par 4"]
  in_detour(tab).follow_route()
  expect tab.is_visible("Shade in 4 moves")
  expect heading_after_reload(tab) == ["1. First Shade", "0", "1"] and tiles_in(tab).is_empty()
}

test "a link asks before it leaves unsaved edits, and adds its level either way" {
  set_time_limit(120s)
  maker = editing.start_from(1)
  tab = maker.tab
  maker.put("Stone", 1, 1)
  _ = heading_at(tab, "/#oops")
  expect tab.is_visible(refusal)
  _ = heading_at(tab, link_to("Detour", detour()))
  tab.click("Keep editing")
  expect maker.content(1, 1) == "a stone."
  _ = heading_at(tab, link_to("Second", of_level(2)))
  tab.click("Lose my edits")
  expect heading(tab) == ["Second", "0", "2"]
  expect tiles_in(tab) == ["Second", "Par 2", "Detour", "Par 4"]
}

test "a link whose check is cancelled adds nothing" {
  tab = new_tab(is_still: true)
  tab.visit(link_to("Detour", detour()))
  tab.click("Cancel")
  expect heading(tab) == ["1. First Shade", "0", "1"] and tiles_in(tab).is_empty()
  expect tab.address() == "/"
}

test "however its opening ends, a link leaves the address, and can be opened again" {
  set_time_limit(240s)
  (page, plain) = each(("/", "/"), ("/?a=b+c", "/?a=b+c"), (`/?a=b\c`, "/?a=b%5Cc"))
  tab = new_tab(is_still: true)
  good = "{page}{link_to("Detour", detour())[1..]}"
  for bad in ["/#oops", link_to("Detour", put(detour(), :stone, 4, 1))[..]] {
    _ = heading_at(tab, "{page}{bad[1..]}")
    expect tab.is_visible(refusal) and tab.address() == plain
  }

  tab.visit(good)
  tab.click("Cancel")
  expect tab.address() == plain

  editing.open_on(tab, of_level(1)).put("Stone", 1, 1)
  for (answer, title) in [("Keep editing", "Make a level"), ("Lose my edits", "Detour")] {
    _ = heading_at(tab, good)
    expect tab.address() == plain
    tab.click(answer)
    expect heading(tab)[0] == title
  }
}

test "a link that comes during another's check is opened too, and a reload during one goes on with it" {
  set_time_limit(120s)
  tab = new_tab(is_still: true)
  tab.visit(link_to("Second", of_level(2)))
  expect tab.is_visible("Checking the level…") and heading_after_reload(tab) == ["Second", "0", "2"]
  tab.visit(link_to("First", of_level(1)))
  expect heading_at(tab, link_to("Detour", detour())) == ["Detour", "0", "4"]
    and tab.address() == "/"
  expect tiles_in(tab) == ["Detour", "Par 4", "First", "Par 1", "Second", "Par 2"]
}

// Saves level 13 as "Long", which leaves Levels open, and returns its link.
fn make_long(tab: BrowserTab) -> Text {
  editing.open_on(playing.open_level(tab, 13).tab, of_level(13)).save_as("Long")
  tab.click("Copy link")
  tab.click("Close")
  "/#{tab.copied()?.cut('#').1 else panic("no link was copied")}"
}

fn pick_long(tab: BrowserTab) -> List<Text> {
  tab.click("Levels")
  tab.click(css(".made .tile", showing: "Long"))
  heading(tab)
}

fn flip_in_long(tab: BrowserTab) { Player { tab, level: levels[12] }.play([:flip(0, 2)]) }

fn reload_and_cancel(tab: BrowserTab) {
  tab.reload()
  tab.click("Cancel")
}

test "a game whose check was cancelled goes on by its link or its tile, until another level is opened" {
  set_time_limit(480s)
  tab = new_tab(is_still: true)
  tab.visit("/")
  link = make_long(tab)
  expect pick_long(tab) == ["Long", "0", "5"]
  flip_in_long(tab)
  reload_and_cancel(tab)
  expect heading_at(tab, link) == ["Long", "1", "5"]
  reload_and_cancel(tab)
  expect pick_long(tab) == ["Long", "1", "5"]
  tab.click("Undo")
  expect heading(tab) == ["Long", "0", "5"]

  flip_in_long(tab)
  reload_and_cancel(tab)
  _ = playing.open_level(tab, 2)
  expect pick_long(tab) == ["Long", "0", "5"]
}

test "a link goes on with the game that another tab began after this one was opened" {
  set_time_limit(240s)
  (first, second) = (new_tab(is_still: true), new_tab(is_still: true))
  first.visit("/")
  link = make_long(first)
  expect heading_at(second, "/")[0] == "13. {levels[12].name}"
  _ = pick_long(first)
  flip_in_long(first)
  first.close()
  expect heading_at(second, link) == ["Long", "1", "5"]
}

test "a level's own tile leaves a win on show, but its link starts it again" {
  set_time_limit(120s)
  tab = new_tab(is_still: true)
  expect heading_at(tab, browsing.gift_link) == ["Gift", "0", "1"]
  Player { tab, level: levels[0] }.follow_route()
  _ = editing.play(tab, "Gift", of_level(1))
  expect heading(tab) == ["Gift", "1", "1"] and tab.is_visible("Shade in 1 move")
  expect heading_at(tab, browsing.gift_link) == ["Gift", "0", "1"]
  expect tab.count(css(".victory")) == 0

  playing.open_level(tab, 1).follow_route()
  _ = playing.open_level(tab, 1)
  expect heading(tab) == ["1. First Shade", "1", "1"] and tab.is_visible("Shade in 1 move")
}

test "Escape at a link's check keeps the game, and so does a quick Tab and Enter after Save" {
  set_time_limit(120s)
  player = playing.start_level(7, is_still: true)
  tab = player.tab
  player.play([:flip(0, 5)])
  tab.visit(browsing.gift_link)
  expect tab.is_visible("Checking the level…")
  tab.press("escape")
  expect heading(tab) == ["7. Room for Two", "1", "4"] and tab.address() == "/"
  expect tiles_in(tab).is_empty()

  for button in ["Levels", "Make from here"] { tab.click(button) }
  browsing.wait_for_search()
  expect tab.is_visible("Par 3")
  tab.type("Name", "Halfway")
  tab.press("enter")
  wait(100ms)
  press_each(tab, "tab enter")
  expect tab.is_visible("Copied.")
  tab.click("Close")
  expect heading(tab) == ["7. Room for Two", "1", "4"]
}

test "a link closes Levels or the help, whether or not it's a level" {
  set_time_limit(120s)
  tab = playing.start().tab
  for (button, link) in [("Levels", "/#oops"), ("Help", browsing.gift_link)] {
    tab.click(button)
    expect tab.count(css("dialog")) == 1
    tab.visit(link)
    expect tab.count(css("dialog")) == 0
  }
}
