// A layout with a name, and the text that stands for the two in a link. That text has no par, since
// one that came from outside couldn't be trusted.
import codec
import crc
import unicode
import ./layout { Layout }

pub const longest_name = 30

// A letter can have any number of accents, and a link has to stay under 500 characters.
const most_name_bytes = 240

pub data Design { name: Text, layout: Layout }

// What was typed, trimmed, or none if that can't be a name.
pub fn name_from(typed: Str) -> Text? {
  name = unicode.trim(typed)
  if name.size > most_name_bytes or name.has('\n') or name.has('\r') { return none }
  if 1 <= unicode.grapheme_count(name) <= longest_name { name } else { none }
}

// Returns none unless the editor could have given this name to this layout.
pub fn Design.of(name: Str, code: Str) -> Design? {
  if name_from(name) != name { return none }
  Design { name, layout: try Layout.from_code(code) }
}

// This shows up damage, and not forgery.
pub fn checksum(text: Str) -> Text { Int(crc.crc32(0, text)).hex(8) }

// The checksum comes last and is always as long, so no text that's cut short can be read.
pub fn Design.to_link(self) -> Text {
  body = "{@layout.code()}.{codec.base64_with(@name, codec.base64_url_safe)}"
  "{body}.{checksum(body)}"
}

pub fn Design.from_link(text: Str) -> Design? {
  claim if result is some(design) { design.to_link() == text }

  [code, encoded, _] = text.split('.').list() else return none
  bytes = try codec.from_base64_exact(encoded, codec.base64_url_safe)
  design = try Design.of(try bytes.utf8(), code)
  if design.to_link() == text { design } else { none }
}
