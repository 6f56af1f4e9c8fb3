// Helpers with which page tests use the editor as a person would.
import test_tabs { BrowserTab, css }
import ../browsing { wait_for_search }
import ../level { Level }
import ../playing { Player }
import ../pointing { Pointing }
import ./layout { Layout }
import ./samples

// `layout` is the one that the editor opened on.
pub data Maker { tab: BrowserTab, layout: Layout }

pub Maker is Pointing {
  fn board_tab(self) -> BrowserTab { @tab }
  fn clearing(self) -> Layout { @layout }
}

pub fn start_from(number: Int) -> Maker {
  open_on(playing.start_level(number).tab, samples.of_level(number))
}

pub fn open_on(tab: BrowserTab, layout: Layout) -> Maker {
  tab.click("Levels")
  tab.click("Make a level")
  Maker { tab, layout }
}

pub fn Maker.put(self, brush: Str, place: Int, row: Int) {
  @tab.click(brush)
  @pick(place, row)
}

pub fn Maker.verdict(self) -> Text { @tab.texts(css("#verdict")).join("") }

pub fn Maker.find_par(self) -> Text {
  @tab.click("Find par")
  wait_for_search()
  @verdict()
}

// Finds the par and saves, which leaves Levels open.
pub fn Maker.save_as(self, name: Str) {
  _ = @find_par()
  @tab.type("Name", name)
  @tab.click("Save")
}

// Makes the first level with one more stone, whose par is 5.
pub fn make_five_mover(tab: BrowserTab, name: Str) {
  maker = open_on(playing.open_level(tab, 1).tab, samples.of_level(1))
  maker.put("Stone", 4, 4)
  maker.save_as(name)
}

// The name and the score on each tile of Your levels. This closes Levels, if it was open.
pub fn tiles_in(tab: BrowserTab) -> List<Text> {
  if tab.count(css("dialog")) == 0 { tab.click("Levels") }
  lines = tab.texts(css(".made .tile b, .made .tile small"))
  tab.click("Close")
  lines
}

pub fn play(tab: BrowserTab, name: Str, layout: Layout) -> Player {
  tab.click("Levels")
  tab.click(css(".made .tile", showing: name))
  wait_for_search()
  Player { tab, level: Level.of(samples.solved(layout), name) }
}

// What the editor says is on the spot.
pub fn Maker.content(self, place: Int, row: Int) -> Text {
  @point_at(place, row)
  advice = @advice()
  advice.strip_prefix("Spot {place} of row {row}: ") else panic("the advice is {advice}")
}
