// The terms that a reader looks up.
import text_search
import unicode

pub type Term = Text where 1 <= it.size <= 250, "must be 1 to 250 bytes long"

// A term as it's sent, which may be too long until it's tidied.
pub type Typed = Text
  where it.size >= 1 and (it.size <= 250 or tidied(it).size <= 250), "must be 1 to 250 bytes long"

// Returns the spelling that's stored and compared. It's none if the text is blank, too long or not
// printable.
pub fn from_typed(typed: Str) -> Term? {
  if typed.chars.any(c => c.is_unsafe_to_print()) { return none }
  if typed.chars.all(c => c.is_space() or unicode.is_default_ignorable(c)) { return none }
  Term.of(tidied(typed))
}

// So that spacing, stray characters or the way an accent was typed can't make two terms of one.
// The strays go first, since one may stand between two spaces, or a letter and its accent.
fn tidied(typed: Str) -> Text {
  kept = unicode.split_where(typed, c => is_stray(c)).join("")
  unicode.nfc(unicode.words(kept).join(" "))
}

// A soft hyphen, a zero-width space, a word joiner or a byte-order mark. Other invisible characters
// can be part of a word's spelling.
fn is_stray(c: Char) -> Bool { c is '\u{ad}' | '\u{200b}' | '\u{2060}' | '\u{feff}' }

// Sorts word by word, whatever the case, accents, spacing, quotation marks and invisible
// characters, and numbers by their value. Two terms never have the same key.
pub fn sort_key(term: Term) -> (Text, Text) {
  counted = unicode.split_where(term, c => is_skipped(c)).join("")
  letters = text_search.fold(unicode.fold_simple(counted))  // `fold` leaves out rare capitals.
  (with_sized_numbers(unicode.words(letters).join(" ")), term)
}

// U+0345 is a Greek accent, which `fold_simple` would turn into a letter.
fn is_skipped(c: Char) -> Bool {
  is_quote(c) or unicode.is_default_ignorable(c) or c == '\u{345}'
}

const digits = ascii_set("0123456789")

// Drops each number's leading zeros, and puts the count of its other digits first, so "08" becomes
// "0018" and "11" becomes "00211". Three places are enough for any number in a term.
fn with_sized_numbers(text: Str) -> Text {
  var sized = "", rest = text
  while rest.find_in(digits) is some(start) {
    end = rest.skip(start, digits)
    number = rest[start..end].trim_start_chars("0")
    sized.add("{rest[..start]}{number.size.zero_pad(3)}{number}")
    rest = rest[end..]
  }

  sized + rest
}

// Quotation marks, apostrophes, and the letters like them in transliterated names.
fn is_quote(c: Char) -> Bool {
  c is '\'' | '"' | '‘' | '’' | '‚' | '“' | '”' | '„' | '«' | '»' | '‹' | '›' | 'ʻ' | 'ʼ' | 'ʿ'
    | 'ʾ'
}
