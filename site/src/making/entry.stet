// A made level as it's saved. Its par is for its tile, and is found again before it's played.
import json { Json }
import ../level { made_key }
import ./design { Design, checksum }

// The newest has the highest `order`.
pub data Entry { design: Design, par: Int, order: Int }

data Record { name: Text, par: Int, order: Int, checksum: Text }
Record is Json { is_saved = true }

pub fn Entry.key(self) -> Text { made_key(@design.layout.sketch(), @par) }

fn Entry.checksum(self) -> Text {
  checksum("{@design.layout.code()} {@par} {@order} {@design.name}")
}

// The text is saved under the layout's code.
pub fn Entry.to_text(self) -> Text {
  json.encode(Record { name: @design.name, par: @par, order: @order, checksum: @checksum() })
}

// Returns none if it's damaged.
pub fn Entry.from_text(code: Str, text: Str) -> Entry? {
  record = try json.try_decode<Record>(text)
  entry = Entry { design: try Design.of(record.name, code), par: record.par, order: record.order }
  if entry.checksum() == record.checksum and entry.par >= 1 { entry } else { none }
}
