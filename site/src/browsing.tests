// Helpers that page tests share for a tab: opening one, waiting in it, and what it has saved.
import test_tabs { BrowserTab, css, open_blank_tab, wait }
import ./making/design { Design }
import ./making/entry { Entry }
import ./making/layout { Layout }

// These are spelled out, and not imported, so that a test fails if the page's keys ever change.
pub const scores_key = "sidewinder-steps"
pub const game_key = "sidewinder-steps-game"
pub const draft_key = "sidewinder-steps-editor"
pub fn tile_key(code: Str) -> Text { "sidewinder-steps-level/{code}" }

// A tab that has no page yet. `is_still` asks for reduced motion, in which a move is over at once.
pub fn new_tab(is_still: Bool = false, browser: Str = "tab") -> BrowserTab {
  tab = open_blank_tab(browser: browser)

  // Every frame is really painted, so a small window and few frames keep the tests quick.
  tab.resize(800, 560)
  tab.set_frame_rate(4)
  if is_still { tab.set_reduced_motion(true) }
  tab
}

// In a test, any search takes 10 ms of the page's time. This allows for a few, one after another.
pub fn wait_for_search() { wait(50ms) }

// Waits for any level's check, and returns the title, the count and the par.
pub fn heading(tab: BrowserTab) -> List<Text> {
  wait_for_search()
  tab.texts(css("header h2, #moves, #par"))
}

pub fn heading_at(tab: BrowserTab, address: Str) -> List<Text> {
  tab.visit(address)
  heading(tab)
}

pub fn heading_after_reload(tab: BrowserTab) -> List<Text> {
  tab.reload()
  heading(tab)
}

// `keys` has a space between one key and the next.
pub fn press_each(tab: BrowserTab, keys: Str) {
  for key in keys.words() { tab.press(key) }
}

// Adds a tile to Your levels, as another tab would. Its par needn't be the true one.
pub fn store_tile(tab: BrowserTab, name: Str, layout: Layout, par: Int, order: Int = 1) {
  entry = Entry { design: Design { name, layout }, par, order }
  tab.store(:local, tile_key(layout.code()), entry.to_text())
}

pub fn link_to(name: Str, layout: Layout) -> Text { "/#{Design { name, layout }.to_link()}" }

// A link as a friend once sent it, to the first level's layout under the name "Gift".
pub const gift_link = "/#ssosss-sssbhhs-sssshhss-65ssxss-ss4321ss-ssssssx.R2lmdA.2ac471c8"
