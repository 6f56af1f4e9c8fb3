// Your levels. Each is saved under a key of its own, so that neither damage to one nor a save in
// another tab can cost the rest.
import storage
import ../game_storage { game_key }
import ../level { Level }
import ../progress { scores_key }
import ./design { Design }
import ./entry { Entry }
import ./layout { Layout }
import ./par { Solved }

const prefix = "sidewinder-steps-level/"

var stored = read_all()

// Levels from links that there was no room for, by their codes. They last until a reload.
var unsaved = Map<Text, Entry>()

pub live entries = (
  @unsaved.values() + @stored.filter(entry => not @unsaved.has(entry.design.layout.code()))
)
  .sorted_by(entry => entry.order)
  .reversed()

live other_tabs = storage.watch(prefix, on.outside_change: @stored = read_all())

fn read_all() -> List<Entry> {
  Storage.keys(:local).filter_map(key => {
    Entry.from_text(try key.strip_prefix(prefix), try Storage.get(:local, key))
  })
}

fn entry_for(layout: Layout) -> Entry? {
  @entries.first_where(entry => entry.design.layout == layout)
}

pub fn name_on_tile(layout: Layout) -> Text? { entry_for(layout)?.design.name }

// A made level may have been renamed since it was opened.
pub fn name_of(level: Level) -> Text {
  solved = level.made else return level.name
  name_on_tile(solved.layout) else level.name
}

// Adds a tile, or renames the one that has this layout. Returns false if there's no room.
pub fn save(solved: Solved, name: Str) -> Bool {
  @stored = read_all()
  write(solved.layout, entry_of(solved, name))
}

// Adds a tile for a level from a link, unless it has one. Returns false if there's no room.
pub fn receive(solved: Solved, sent_name: Str) -> Bool {
  @stored = read_all()
  entry = entry_of(solved, name_on_tile(solved.layout) else sent_name)
  if @stored.has(entry) or write(solved.layout, entry) { return true }
  @unsaved[solved.layout.code()] = entry
  false
}

fn entry_of(solved: Solved, name: Str) -> Entry {
  newest = @entries.first()?.order else 0
  Entry {
    design: Design { name, layout: solved.layout },
    par: solved.route.size,
    order: entry_for(solved.layout)?.order else (newest.checked_add(1) else newest),
  }
}

pub fn remove(layout: Layout) { _ = write(layout, none) }

pub fn write(layout: Layout, entry: Entry?) -> Bool {
  claim before Storage.set(_, key, _) { key != scores_key and key != game_key }

  is_written = Storage.set(:local, "{prefix}{layout.code()}", entry?.to_text())
  @stored = read_all()
  if is_written or entry is none { _ = @unsaved.swap_remove(layout.code()) }
  is_written
}
