import ./samples

test "a name is 1 to 30 characters after trimming, in any script" {
  expect name_from("  Горячий <b>&#%  ") == "Горячий <b>&#%"
  for blank in ["", "   ", "\u{3000}\u{a0}\t"] { expect name_from(blank) is none }
  for character in ["a", "я", "砂", "𐍈", "🐍", "e\u{301}", "कि", "🇳🇦", "👍🏽"] {
    expect name_from(character) == character
    expect name_from(" {character.repeat(30)} ") == character.repeat(30)
    expect name_from(character.repeat(31)) is none
  }

  expect name_from("e" + "\u{301}".repeat(120)) is none
}

test "a link reads back, and nothing that it's cut down to does" (number: u8, typed: Text) {
  name = name_from(unicode.first_graphemes(typed, 30)) else "A"
  design = Design { name, layout: samples.of_level(Int(number) % 18 + 1) }
  link = design.to_link()
  expect Design.from_link(link) == design
  for size in 0..link.size { expect Design.from_link(link[..size]) is none }
}

test "a link with any character changed, dropped or added isn't read" {
  link = Design { name: "Detour", layout: samples.detour() }.to_link()
  for at in 0..link.size {
    for other in ["", "s", "x", "A", "0", ".", "é", "s{link[at..at + 1]}"] {
      changed = "{link[..at]}{other}{link[at + 1..]}"
      expect changed == link or Design.from_link(changed) is none
    }
  }
}

test "a link with a name that the editor wouldn't save isn't read" {
  name = each("", " ", " Detour", "Two\nlines", "a".repeat(31))
  expect Design.from_link(Design { name, layout: samples.detour() }.to_link()) is none
}

test "the longest link leaves 90 characters for the page's address" {
  design = Design { name: "🇳🇦".repeat(30), layout: samples.of_level(each(1..=18)) }
  expect design.name.size == most_name_bytes and "#{design.to_link()}".size < 500 - 90
}

// Links that have been sent have to go on working, so this text can't change.
expect Design { name: "Detour", layout: samples.detour() }.to_link()
  == "sxsshhs-s234shss-s1sx5ssss-ssxx6sss-ssssxssss-ssssssss.RGV0b3Vy.d34b84a2"
