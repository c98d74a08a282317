// Tells whether two names read the same. One person mustn't get a seat under each way of typing
// their name.
import unicode

// Each entry has a character, and then the others that are taken for it, in lower case. Most are
// Cyrillic and Greek letters whose capitals have the shape of a Latin one.
const look_alikes: List<Text> = [
  "'\u{2018}\u{2019}\u{2bb}\u{2bc}\u{2032}",
  "-\u{2010}\u{2012}\u{2013}\u{2014}\u{2212}",
  "a\u{430}\u{3b1}",
  "b\u{432}\u{3b2}",
  "c\u{441}",
  "e\u{435}\u{3b5}",
  "h\u{43d}\u{3b7}",
  "i\u{456}\u{3b9}\u{131}",
  "j\u{458}",
  "k\u{43a}\u{3ba}",
  "m\u{43c}\u{3bc}",
  "n\u{3bd}",
  "o\u{43e}\u{3bf}",
  "p\u{440}\u{3c1}",
  "s\u{455}",
  "t\u{442}\u{3c4}",
  "x\u{445}\u{3c7}",
  "y\u{443}\u{3c5}",
  "z\u{3b6}",
  "\u{111}\u{f0}\u{256}",   // the letters whose capital is a barred D
  "\u{327}\u{326}",         // a cedilla, and the comma that Romanian has in its place
  "\u{643}\u{6a9}",         // the Arabic and Persian kaf
  "\u{64a}\u{6cc}\u{649}",  // the Arabic and Persian yeh, with and without its dots
]

// Returns what's left of a name without its case, its extra spaces, its invisible characters and
// the choice among characters that look alike. Accents count, and so does where the words break.
pub fn key(name: Str) -> Text {
  // Invisible characters go first, since one could keep two accents from being put in order.
  var visible = ""
  for char in name.chars {
    if is_blank(char) {
      visible.push(' ')
    } else if is_typed_as_apostrophe(char) {
      visible.push('\'')
    } else if not is_filler(char) {
      visible.push_char(char)
    }
  }

  var plain = ""
  for char in unicode.nfkd(unicode.fold_full(unicode.nfkd(visible))).chars {
    plain.push_char(usual_form(char))
  }

  // An accent with no letter to sit on isn't drawn.
  drawn = unicode.graphemes(plain.trim()).filter(part => unicode.display_width(part) > 0).join("")

  // The capital of a Turkish i has a dot, which it keeps as an accent when it's folded.
  drawn.replace("i\u{307}", "i").words().list().join(" ")
}

// Whether a name shows, on one line, in the order in which it's stored. After an override of the
// text's direction, "eeL nnA" would read as "Ann Lee" and have another key.
pub fn is_readable(name: Str) -> Bool {
  not key(name).is_empty()
    and not name.chars.any(char => char is '\u{2028}' | '\u{2029}' | '\u{202d}' | '\u{202e}')
}

// The Hangul fillers and the empty Braille cell aren't whitespace, but are drawn as a space.
fn is_blank(char: Char) -> Bool {
  char.is_space() or char is '\u{115f}' | '\u{3164}' | '\u{ffa0}' | '\u{2800}'
}

// A grave or an acute accent by itself. Normalizing would turn the acute into a space.
fn is_typed_as_apostrophe(char: Char) -> Bool { char is '`' | '\u{1fef}' | '\u{b4}' | '\u{1ffd}' }

// Whether a character adds nothing to what's read. An Arabic tatweel only stretches a word.
fn is_filler(char: Char) -> Bool {
  unicode.is_default_ignorable(char) or unicode.category(char) is :format or char == '\u{640}'
}

fn usual_form(char: Char) -> Char {
  if Int(char) < 128 { return char }
  alike = look_alikes.first_where(entry => entry.chars.any(other => other == char)) else return char
  alike.char_list()[0]
}
