import extra/tui

test "spaces and invisible characters don't make a new name" {
  typed: Str = each(
    "Ann  Lee",
    "Ann\u{a0}Lee",
    "Ann Lee\u{200b}",
    "\u{feff}Ann \u{200d} Lee\u{3000}",
    "A\u{ad}nn\u{202f}Lee\u{200e}",
    "Ann\u{3164}Lee\u{2800}",
  )
  expect key(typed) == key("Ann Lee")
}

test "nor does case, or a character that looks like another" {
  (a, b): (Str, Str) = each(
    ("Zoë", "ZOE\u{308}"),
    ("Strauß", "STRAUSS"),
    ("Işık", "IŞIK"),
    ("İpek", "ipek"),
    ("Οδυσσεύς", "ΟΔΥΣΣΕΎΣ"),
    ("Sofia", "So\u{fb01}a"),
    ("Ann", "\u{ff21}nn"),
    ("O'Neil", "O\u{2019}Neil"),
    ("Jean-Luc", "Jean\u{2011}Luc"),
    ("Claire", "\u{421}laire"),
    ("Le\u{323}\u{302}", "Le\u{302}\u{200b}\u{323}"),
  )
  expect key(a) == key(b)
}

// Each entry has the ways in which different keyboards and programs write one thing.
const keyboard_variants: List<List<Text>> = [
  ["'", "`", "\u{b4}", "\u{2018}", "\u{2019}", "\u{2bb}", "\u{2bc}", "\u{2032}"],
  ["-", "\u{2010}", "\u{2011}", "\u{2013}", "\u{2014}", "\u{2212}"],
  ["\u{218}", "\u{15e}", "\u{219}", "\u{15f}"],  // Romanian s
  ["\u{21a}", "\u{162}", "\u{21b}", "\u{163}"],  // Romanian t
  ["\u{110}", "\u{d0}", "\u{189}", "\u{111}"],   // barred D
  ["\u{64a}", "\u{6cc}", "\u{649}"],             // yeh
  ["\u{643}", "\u{6a9}"],                        // kaf
  ["\u{62d}", "\u{62d}\u{640}"],                 // an Arabic letter, and the same one stretched
]

test "any name keeps its key whichever keyboard it's typed on" (before: Text, after: Text) {
  for variants in keyboard_variants {
    for variant in variants {
      expect key("{before}{variant}{after}") == key("{before}{variants[0]}{after}")
    }
  }
}

test "no character that the screen leaves out makes a new name" {
  for code in 0..=0x10ffff {
    char = Char.of(u32(code)) else continue

    // The capital of a Greek iota subscript is a full letter, so the key has to keep that one.
    if unicode.char_width(char) > 0 or char == '\u{345}' { continue }
    for name in ["{char}Ann Lee", "Ann {char}Lee", "Ann Lee{char}"] {
      var frame = tui.Frame.new((20, 1))
      frame.put(0, 0, name, tui.Style {})
      if frame.text().trim() == "Ann Lee" { expect key(name) == key("Ann Lee") }
    }
  }
}

test "names that read differently are kept apart" {
  different = "Ann Lee,Ann Le,Lee Ann,Ann-Lee,Ann Lee 2,Li Na,Lina,Rene,René,Renè,Anna,Анна,Άννα,Stefan,Ștefan,Duro,Đuro,علي,علا,김민,김미,李明,李朋".split(
    ','
  ).list()
  expect Set.of(different.map(name => key(name))).size == different.size
}

test "no character that takes up no room, other than an accent, makes a new name" {
  for code in range_of("Default_Ignorable_Code_Point") + range_of("White_Space") {
    char = Char.of(u32(code)) else continue
    expect key("{char}Ann {char}Lee{char}") == "ann lee"
  }
}

fn range_of(property: Str) -> List<Int> {
  var codes = List<Int>()
  for ends in (unicode.property_ranges(property) else panic("not a property")).chunks(2) {
    for code in ends[0]..=ends[1] { codes.push(code) }
  }

  codes
}

test "any name keeps its key when it's padded, or put in capitals or another form" (name: Text) {
  expect key(" {name.replace(" ", "\u{a0} ")}\u{200b}") == key(name)
  expect key(unicode.nfd(name)) == key(name) and key(unicode.nfc(name)) == key(name)
  expect key(unicode.upper(unicode.nfd(name))) == key(name)
}

// Persian needs the non-joiner, and a name that's pasted often comes with a direction mark.
expect is_readable("علی\u{200c}رضا\u{200f}") and is_readable("\u{202a}Ann Lee\u{202c}")
