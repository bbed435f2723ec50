// How terms are tidied, and which are refused. The claims about edits take `from_typed`'s word for
// both, so it's tested and not proved.
import sim

expect from_typed("  cafe\u{301} ") == "café"
expect from_typed(each("", "  ", "a\nb", "a".repeat(251))) is none
expect from_typed("a".repeat(250)) == "a".repeat(250)
expect from_typed("\u{a0}New  York\u{3000}") == "New York"
expect from_typed(each("a\u{202e}b", "a\u{200f}b", "a\u{2066}b", "a\u{85}b")) is none
expect from_typed("\u{344}".repeat(100)) is none  // It's only too long once it's in NFC.

// Otherwise sending back a copy could rename its heading, or break its references.
test "a stored term stays as it is when it's typed again" (a: Char, b: Char, c: Char) {
  accent = each("", "\u{301}", "\u{323}\u{302}")
  if from_typed("{a}{accent}{b}{c}{accent}") is some(term) { expect from_typed(term) == term }
}

// Every character that Unicode says is a space or has nothing to draw.
fn blank_chars() -> List<Char> {
  var blanks = List<Char>()
  for property in ["White_Space", "Default_Ignorable_Code_Point"] {
    ranges = unicode.property_ranges(property) else panic("Unicode has this property")
    for range in ranges.chunks(2) {
      for code in range[0]..=range[1] {
        blanks.push(Char.of(u32(code)) else panic("no surrogate is blank"))
      }
    }
  }

  blanks
}

test "a term needs something that a reader can see" {
  other = each("", " ", "\u{200b}", "\u{a0}\u{ad}")
  for blank in blank_chars() {
    expect from_typed("{blank}{other}") is none and from_typed("{other}{blank}{other}") is none
  }
}

// Persian is spelled with other invisible characters, for example, and so are some emoji.
test "among a term's letters, just the four strays are dropped, and any space becomes a plain one" {
  for blank in blank_chars().filter(c => not c.is_unsafe_to_print()) {
    is_dropped = [0xad, 0x200b, 0x2060, 0xfeff].has(Int(blank))
    expected = if is_dropped { "ab" } else if blank.is_space() { "a b" } else { "a{blank}b" }
    expect from_typed("a{blank}b") == expected
  }
}

// With so few letters, one word is often the start of another.
pub table Letter | spellings: [Str; 3] {
  a              | ["a", "A", "å"]
  e              | ["e", "É", "e\u{301}"]
  z              | ["z", "Z", "ž"]
}

pub type Word = List<Letter> where 1 <= it.size <= 3
pub type Phrase = List<Word> where 1 <= it.size <= 3

// Every kind of space that isn't also a control character or a line break.
const spaces = " \u{a0}\u{1680}\u{2000}\u{2001}\u{2002}\u{2003}\u{2004}\u{2005}\u{2006}\u{2007}"
  + "\u{2008}\u{2009}\u{200a}\u{202f}\u{205f}\u{3000}"

// Adds what text picks up when it's pasted from proofs, even between a letter and its accent.
fn pasted(term: Str) -> Text {
  strays = ["", "", "\u{ad}", "\u{200b}", "\u{2060}", "\u{feff}"]
  var typed = ""
  for c in unicode.nfd("{sim.one_of(["", " "])}{term}{sim.one_of(["", " "])}").chars {
    for _ in 0..if c == ' ' { sim.one_of([1, 2, 130]) } else { 1 } {
      typed.add(sim.one_of(strays))
      typed.push_char(if c == ' ' { sim.one_of(spaces.char_list()) } else { c })
    }
  }

  typed + sim.one_of(strays)
}

test "a term is saved in its plain spelling, however it's pasted" (phrase: Phrase) {
  words = phrase.map(word => word.map(letter => sim.one_of(letter.spellings)).join(""))
  plain = unicode.nfc(words.join(" "))
  expect from_typed(pasted(plain)) == plain
  expect from_typed(plain) == plain
}

// What tidying drops may have stood between characters that then combine, or two spaces.
test "a saved term stays as it is when it's sent back, whatever was next to what" {
  pieces = [
    "",
    "e",
    "\u{301}",
    "\u{323}",
    "\u{1100}",
    "\u{1161}",
    " ",
    "\u{2000}",
    "\u{ad}",
    "\u{200c}",
  ]

  var texts: List<Text> = [""]
  for _ in 0..4 {
    texts = texts.flat_map(text => pieces.map(piece => text + piece))
  }

  for text in texts {
    if from_typed("{text}e") is some(term) { expect from_typed(term) == term }
  }
}
