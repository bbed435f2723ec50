// The terms that a reader looks up.
import text_search
import unicode

pub type Term = Text where 1 <= it.size <= 250, "must be 1 to 250 bytes long"

// Returns the spelling that's stored and compared, so that an accent or a stray space can't make
// two terms that look alike. It's none if the text is blank, too long or not printable.
pub fn from_typed(typed: Str) -> Term? {
  if typed.chars.any(c => c.is_unsafe_to_print()) { return none }
  Term.of(unicode.nfc(unicode.trim(typed)))
}

// Sorts alphabetically, whatever the case and accents. Two terms never have the same key.
pub fn sort_key(term: Term) -> (Text, Text) { (text_search.fold(term), term) }

expect from_typed("  cafe\u{301} ") == "café"
expect from_typed(each("", "  ", "a\nb", "a".repeat(251))) is none
expect sort_key("apple") < sort_key("Éclair") and sort_key("Éclair") < sort_key("fig")
expect sort_key("Turkey") != sort_key("turkey")
