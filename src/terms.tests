// Every character that Unicode says is a space or has nothing to draw.
fn blank_chars() -> List<Char> {
  var blanks = List<Char>()
  for property in ["White_Space", "Default_Ignorable_Code_Point"] {
    ranges = unicode.property_ranges(property) else panic("Unicode has this property")
    for range in ranges.chunks(2) {
      for code in range[0]..=range[1] {
        blanks.push(Char.of(u32(code)) else panic("no surrogate is blank"))
      }
    }
  }

  blanks
}

test "a term needs something that a reader can see" {
  other = each("", " ", "\u{200b}", "\u{a0}\u{ad}")
  for blank in blank_chars() {
    expect from_typed("{blank}{other}") is none and from_typed("{other}{blank}{other}") is none
  }
}

// Persian is spelled with such characters, for example, and so are some emoji.
test "a term keeps the invisible characters that are among its letters" {
  for blank in blank_chars().filter(c => not c.is_unsafe_to_print()) {
    expect from_typed("a{blank}b") == unicode.nfc("a{blank}b")
  }
}
