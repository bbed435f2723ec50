// The terms that a reader looks up.
import text_search
import unicode

pub type Term = Text where 1 <= it.size <= 250, "must be 1 to 250 bytes long"

// A term as it's sent, which may be too long until it's tidied.
pub type Typed = Text
  where it.size >= 1 and (it.size <= 250 or tidied(it).size <= 250), "must be 1 to 250 bytes long"

// Returns the spelling that's stored and compared. It's none if the text is blank, too long or not
// printable.
pub fn from_typed(typed: Str) -> Term? {
  if typed.chars.any(c => c.is_unsafe_to_print()) { return none }
  if typed.chars.all(c => c.is_space() or unicode.is_default_ignorable(c)) { return none }
  Term.of(tidied(typed))
}

// So that spacing, stray characters or the way an accent was typed can't make two terms of one.
// The strays go first, since one may stand between two spaces, or a letter and its accent.
fn tidied(typed: Str) -> Text {
  kept = unicode.split_where(typed, c => is_stray(c)).join("")
  unicode.nfc(unicode.words(kept).join(" "))
}

// A soft hyphen, a zero-width space, a word joiner or a byte-order mark. Other invisible characters
// can be part of a word's spelling.
fn is_stray(c: Char) -> Bool { c is '\u{ad}' | '\u{200b}' | '\u{2060}' | '\u{feff}' }

// Sorts word by word, whatever the case, accents, spacing, quotation marks and invisible
// characters, and numbers by their value. Two terms never have the same key.
pub fn sort_key(term: Term) -> (Text, Text) {
  counted = unicode.split_where(term, c => is_skipped(c)).join("")
  letters = text_search.fold(unicode.fold_simple(counted))  // `fold` leaves out rare capitals.
  (with_sized_numbers(unicode.words(letters).join(" ")), term)
}

// U+0345 is a Greek accent, which `fold_simple` would turn into a letter.
fn is_skipped(c: Char) -> Bool {
  is_quote(c) or unicode.is_default_ignorable(c) or c == '\u{345}'
}

const digits = ascii_set("0123456789")

// Drops each number's leading zeros, and puts the count of its other digits first, so "08" becomes
// "0018" and "11" becomes "00211". Three places are enough for any number in a term.
fn with_sized_numbers(text: Str) -> Text {
  var sized = "", rest = text
  while rest.find_in(digits) is some(start) {
    end = rest.skip(start, digits)
    number = rest[start..end].trim_start_chars("0")
    sized.add("{rest[..start]}{number.size.zero_pad(3)}{number}")
    rest = rest[end..]
  }

  sized + rest
}

// Quotation marks, apostrophes, and the letters like them in transliterated names.
fn is_quote(c: Char) -> Bool {
  c is '\'' | '"' | '‘' | '’' | '‚' | '“' | '”' | '„' | '«' | '»' | '‹' | '›' | 'ʻ' | 'ʼ' | 'ʿ'
    | 'ʾ'
}

expect from_typed("  cafe\u{301} ") == "café"
expect from_typed(each("", "  ", "a\nb", "a".repeat(251))) is none
expect sort_key("apple") < sort_key("Éclair") and sort_key("Éclair") < sort_key("fig")
expect sort_key("9") < sort_key(each("1'000", "1\u{200d}0", "１０", "١٠"))
expect sort_key("Turkey") != sort_key("turkey")

// The claims about saved entries take from_typed's word, so only these tests check it.
expect from_typed("a".repeat(250)) == "a".repeat(250)
expect from_typed("\u{a0}New  York\u{3000}") == "New York"
expect from_typed(each("a\u{202e}b", "a\u{200f}b", "a\u{2066}b", "a\u{85}b")) is none
expect from_typed("\u{344}".repeat(100)) is none  // It's only too long once it's in NFC.

// Otherwise sending back a copy could rename its heading, or break its references.
test "a stored term stays as it is when it's typed again" (a: Char, b: Char, c: Char) {
  accent = each("", "\u{301}", "\u{323}\u{302}")
  if from_typed("{a}{accent}{b}{c}{accent}") is some(term) { expect from_typed(term) == term }
}

test "alphabetical order goes word by word" {
  expect sort_key("new") < sort_key("New York") and sort_key("New York") < sort_key("Newark")
}
