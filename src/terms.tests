import sim

// Every character that Unicode says is a space or has nothing to draw.
fn blank_chars() -> List<Char> {
  var blanks = List<Char>()
  for property in ["White_Space", "Default_Ignorable_Code_Point"] {
    ranges = unicode.property_ranges(property) else panic("Unicode has this property")
    for range in ranges.chunks(2) {
      for code in range[0]..=range[1] {
        blanks.push(Char.of(u32(code)) else panic("no surrogate is blank"))
      }
    }
  }

  blanks
}

test "a term needs something that a reader can see" {
  other = each("", " ", "\u{200b}", "\u{a0}\u{ad}")
  for blank in blank_chars() {
    expect from_typed("{blank}{other}") is none and from_typed("{other}{blank}{other}") is none
  }
}

// Persian is spelled with other invisible characters, for example, and so are some emoji.
test "among a term's letters, just the four strays are dropped, and any space becomes a plain one" {
  for blank in blank_chars().filter(c => not c.is_unsafe_to_print()) {
    is_dropped = [0xad, 0x200b, 0x2060, 0xfeff].has(Int(blank))
    expected = if is_dropped { "ab" } else if blank.is_space() { "a b" } else { "a{blank}b" }
    expect from_typed("a{blank}b") == expected
  }
}

// With so few letters, one word is often the start of another.
table Letter | spellings: [Str; 3] {
  a          | ["a", "A", "å"]
  e          | ["e", "É", "e\u{301}"]
  z          | ["z", "Z", "ž"]
}

type Word = List<Letter> where 1 <= it.size <= 3
type Phrase = List<Word> where 1 <= it.size <= 3

const skipped_marks = "'\"‘’‚“”„«»‹›ʻʼʿʾ"

fn maybe_mark() -> Text { sim.one_of(["", "{sim.one_of(skipped_marks.char_list())}"]) }

// Types the words in any case, with any accents, any spacing, some invisible characters, and
// quotation marks in them, around them or standing alone.
fn typed_any_way(phrase: Phrase) -> Term {
  unseen = ["", "", "\u{ad}", "\u{200b}", "\u{200d}", "\u{2060}", "\u{fe0f}", "\u{feff}"]
  gaps = [" ", "  ", "\u{a0}", " \u{200b} ", "\u{2009}", "\u{3000}"]
  var typed = maybe_mark() + sim.one_of(["", sim.one_of(gaps)])
  for word in phrase {
    for letter in word {
      typed.add("{maybe_mark()}{sim.one_of(unseen)}{sim.one_of(letter.spellings)}")
    }

    typed.add("{maybe_mark()}{sim.one_of(gaps)}{maybe_mark()}{sim.one_of(["", " "])}")
  }

  Term(typed)
}

test "only a term's words decide its place, however they're typed" (a: Phrase, b: Phrase) {
  (a_words, b_words) =
    (a.map(word => word.map(it => it.name)), b.map(word => word.map(it => it.name)))
  (a_place, b_place) = (sort_key(typed_any_way(a)).0, sort_key(typed_any_way(b)).0)
  expect (a_place < b_place) == (a_words < b_words)
  expect sort_key(typed_any_way(a)).0 == a_place
}

test "every letter sorts with its other cases" {
  for pair in unicode.case_pairs().chunks(2) {
    [one, other] = pair.map(code => Char.of(u32(code)) else panic("no surrogate has a case"))
      else panic("they come in pairs")

    // Unicode pairs the iota that's written under a letter with Ι, but it's an accent.
    if one == '\u{345}' or other == '\u{345}' { continue }
    expect sort_key("a{one}b").0 == sort_key("a{other}b").0
  }

  expect sort_key(each("İ", "ı")).0 == sort_key("i").0
  expect sort_key(each("ᾳ", "ᾼ", "α\u{345}")).0 == sort_key("α").0
}

// A term of numbers and other characters, and the place that each of those should have. A number
// stands where the digit 0 does, and then goes by its value.
fn with_numbers() -> (Term, List<(u8, Int)>) {
  var typed = "", places = List<(u8, Int)>()
  for _ in 0..sim.one_of([1, 2, 3]) {
    between = sim.one_of(["a", ",", ".", "/", ":", "a a"])
    if not typed.is_empty() or sim.one_of([true, false]) {
      typed.add(between)
      for byte in between.bytes { places.push((byte, 0)) }
    }

    if typed.is_empty() or sim.one_of([true, true, false]) {
      value = sim.one_of([0, 1, 2, 9, 10, 11, 20, 99, 100, 999_999_999, 1_000_000_000])
      typed.add(sim.one_of(["", "", "0", "000"]) + "{value}")
      places.push(('0', value))
    }
  }

  (Term(typed), places)
}

test "numbers go by their value, and stand where a digit does among other characters" (_seed: u64) {
  drawn = List.filled_by(20, _ => with_numbers())
  for (a, a_places) in drawn {
    for (b, b_places) in drawn {
      expect (sort_key(a) < sort_key(b)) == ((a_places, a) < (b_places, b))
    }
  }
}

test "a longer number comes later, up to the longest term" {
  for size in 1..250 {
    expect sort_key(Term("9".repeat(size))) < sort_key(Term("1" + "0".repeat(size)))
    expect sort_key(Term("0".repeat(size) + "9")) < sort_key("10")
  }
}

test "of all punctuation and modifier letters, just the listed marks are skipped" {
  for category in ["P", "Lm", "Sk"] {
    ranges = unicode.category_ranges(category) else panic("Unicode has this category")
    for range in ranges.chunks(2) {
      for code in range[0]..=range[1] {
        mark = Char.of(u32(code)) else panic("no surrogate is in these")

        // Arabic's stretching stroke is dropped along with accents.
        is_skipped = skipped_marks.char_list().has(mark) or mark == '\u{640}'
        expect (sort_key("a{mark}b").0 == "ab") == is_skipped
      }
    }
  }
}

// Every kind of space that isn't also a control character or a line break.
const spaces = " \u{a0}\u{1680}\u{2000}\u{2001}\u{2002}\u{2003}\u{2004}\u{2005}\u{2006}\u{2007}"
  + "\u{2008}\u{2009}\u{200a}\u{202f}\u{205f}\u{3000}"

// Adds what text picks up when it's pasted from proofs, even between a letter and its accent.
fn pasted(term: Str) -> Text {
  strays = ["", "", "\u{ad}", "\u{200b}", "\u{2060}", "\u{feff}"]
  var typed = ""
  for c in unicode.nfd("{sim.one_of(["", " "])}{term}{sim.one_of(["", " "])}").chars {
    for _ in 0..if c == ' ' { sim.one_of([1, 2, 130]) } else { 1 } {
      typed.add(sim.one_of(strays))
      typed.push_char(if c == ' ' { sim.one_of(spaces.char_list()) } else { c })
    }
  }

  typed + sim.one_of(strays)
}

test "a term is saved in its plain spelling, however it's pasted" (phrase: Phrase) {
  words = phrase.map(word => word.map(letter => sim.one_of(letter.spellings)).join(""))
  plain = unicode.nfc(words.join(" "))
  expect from_typed(pasted(plain)) == plain
  expect from_typed(plain) == plain
}

// What tidying drops may have stood between characters that then combine, or two spaces.
test "a saved term stays as it is when it's sent back, whatever was next to what" {
  pieces = [
    "",
    "e",
    "\u{301}",
    "\u{323}",
    "\u{1100}",
    "\u{1161}",
    " ",
    "\u{2000}",
    "\u{ad}",
    "\u{200c}",
  ]

  var texts: List<Text> = [""]
  for _ in 0..4 {
    texts = texts.flat_map(text => pieces.map(piece => text + piece))
  }

  for text in texts {
    if from_typed("{text}e") is some(term) { expect from_typed(term) == term }
  }
}
