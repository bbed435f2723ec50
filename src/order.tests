// The order of terms and headings, first in their sort keys and then in the routes' replies.
import sim
import unicode
import server/scenarios
import ./paths { TermPath }
import ./scenes {
  add_heading, add_sample, batches_from, get, person, post_heading, post_publication, save_with,
  terms_in, with_server,
}
import ./terms { Phrase, sort_key, Term }

expect sort_key("apple") < sort_key("Éclair") and sort_key("Éclair") < sort_key("fig")
expect sort_key("9") < sort_key(each("1'000", "1\u{200d}0", "１０", "١٠"))
expect sort_key("Turkey") != sort_key("turkey")

test "alphabetical order goes word by word" {
  expect sort_key("new") < sort_key("New York") and sort_key("New York") < sort_key("Newark")
}

const skipped_marks = "'\"‘’‚“”„«»‹›ʻʼʿʾ"

fn maybe_mark() -> Text { sim.one_of(["", "{sim.one_of(skipped_marks.char_list())}"]) }

// Types the words in any case, with any accents, any spacing, some invisible characters, and
// quotation marks in them, around them or standing alone.
fn typed_any_way(phrase: Phrase) -> Term {
  unseen = ["", "", "\u{ad}", "\u{200b}", "\u{200d}", "\u{2060}", "\u{fe0f}", "\u{feff}"]
  gaps = [" ", "  ", "\u{a0}", " \u{200b} ", "\u{2009}", "\u{3000}"]
  var typed = maybe_mark() + sim.one_of(["", sim.one_of(gaps)])
  for word in phrase {
    for letter in word {
      typed.add("{maybe_mark()}{sim.one_of(unseen)}{sim.one_of(letter.spellings)}")
    }

    typed.add("{maybe_mark()}{sim.one_of(gaps)}{maybe_mark()}{sim.one_of(["", " "])}")
  }

  Term(typed)
}

test "only a term's words decide its place, however they're typed" (a: Phrase, b: Phrase) {
  (a_words, b_words) =
    (a.map(word => word.map(it => it.name)), b.map(word => word.map(it => it.name)))
  (a_place, b_place) = (sort_key(typed_any_way(a)).0, sort_key(typed_any_way(b)).0)
  expect (a_place < b_place) == (a_words < b_words)
  expect sort_key(typed_any_way(a)).0 == a_place
}

test "every letter sorts with its other cases" {
  for pair in unicode.case_pairs().chunks(2) {
    [one, other] = pair.map(code => Char.of(u32(code)) else panic("no surrogate has a case"))
      else panic("they come in pairs")

    // Unicode pairs the iota that's written under a letter with Ι, but it's an accent.
    if one == '\u{345}' or other == '\u{345}' { continue }
    expect sort_key("a{one}b").0 == sort_key("a{other}b").0
  }

  expect sort_key(each("İ", "ı")).0 == sort_key("i").0
  expect sort_key(each("ᾳ", "ᾼ", "α\u{345}")).0 == sort_key("α").0
}

// A term of numbers and other characters, and the place that each of those should have. A number
// stands where the digit 0 does, and then goes by its value.
fn with_numbers() -> (Term, List<(u8, Int)>) {
  var typed = "", places = List<(u8, Int)>()
  for _ in 0..sim.one_of([1, 2, 3]) {
    between = sim.one_of(["a", ",", ".", "/", ":", "a a"])
    if not typed.is_empty() or sim.one_of([true, false]) {
      typed.add(between)
      for byte in between.bytes { places.push((byte, 0)) }
    }

    if typed.is_empty() or sim.one_of([true, true, false]) {
      value = sim.one_of([0, 1, 2, 9, 10, 11, 20, 99, 100, 999_999_999, 1_000_000_000])
      typed.add(sim.one_of(["", "", "0", "000"]) + "{value}")
      places.push(('0', value))
    }
  }

  (Term(typed), places)
}

test "numbers go by their value, and stand where a digit does among other characters" (_seed: u64) {
  drawn = List.filled_by(20, _ => with_numbers())
  for (a, a_places) in drawn {
    for (b, b_places) in drawn {
      expect (sort_key(a) < sort_key(b)) == ((a_places, a) < (b_places, b))
    }
  }
}

test "a longer number comes later, up to the longest term" {
  for size in 1..250 {
    expect sort_key(Term("9".repeat(size))) < sort_key(Term("1" + "0".repeat(size)))
    expect sort_key(Term("0".repeat(size) + "9")) < sort_key("10")
  }
}

test "of all punctuation and modifier letters, just the listed marks are skipped" {
  for category in ["P", "Lm", "Sk"] {
    ranges = unicode.category_ranges(category) else panic("Unicode has this category")
    for range in ranges.chunks(2) {
      for code in range[0]..=range[1] {
        mark = Char.of(u32(code)) else panic("no surrogate is in these")

        // Arabic's stretching stroke is dropped along with accents.
        is_skipped = skipped_marks.char_list().has(mark) or mark == '\u{640}'
        expect (sort_key("a{mark}b").0 == "ab") == is_skipped
      }
    }
  }
}

test "a heading's subheadings come before the next heading, even one that begins with its term" {
  in_order: List<TermPath> = [
    ["Cats"],
    ["Cats", "zoos"],
    ["cats"],
    ["cats", "breeds"],
    ["cats", "breeds", "Siamese"],
    ["cats", "Diet"],
    ["cats and mice"],
  ]
  expect in_order.reversed().sorted_by(path => paths.sort_key(path)) == in_order
}

test "a doubled space or an invisible character doesn't put a heading out of order" with scenarios {
  with_server(() => {
    in_order: List<Text> = ["\u{200d}cats", "in\u{200c}dex", "ink", "New Delhi", "New York"]
    for term in in_order { _ = add_heading(term.replace(" York", "  York")) }
    expect terms_in(get("/headings")) == in_order
    expect terms_in(get("/headings?starting_at=%20ink")) == in_order[2..]

    expect post_publication().status() == 201
    expect terms_in(get("/publication")) == in_order
  })
}

test "quotation marks and apostrophes don't count in the order, but still tell terms apart"
    with scenarios {
  with_server(() => {
    for term in [
      "zoo", "“Ode to Joy”", "olive", "O’Brien", "oboe", "oak", "ʿAlī", "Adams", "Ode to Joy",
    ] {
      _ = add_heading(term)
    }

    in_order: List<Text> = [
      "Adams", "ʿAlī", "oak", "oboe", "O’Brien", "Ode to Joy", "“Ode to Joy”", "olive", "zoo",
    ]
    expect terms_in(get("/headings")) == in_order
    for start in ["obrien", "O%27Brien"] {
      expect terms_in(get("/headings?starting_at={start}")) == in_order[4..]
    }

    expect post_publication().status() == 201
    expect terms_in(get("/publication")) == in_order
  })
}

const sample_paths: List<Text> = ["cats", "cats/diet", "cats/diet/fish", "dogs"]

test "numbers go by their value, in the list, a search and an edition" with scenarios {
  with_server(() => {
    _ = add_sample()
    in_order: List<Text> = [
      "Apollo",
      "Apollo 08",
      "Apollo 8",
      "Apollo 8a",
      "Apollo 11",
      "Apollo 100000000000000000000",
      "Apollo program",
    ]

    for at in [6, 4, 3, 2, 1, 0, 5] { _ = add_heading(in_order[at]) }
    expect batches_from("", "limit=1").join([]) == in_order + sample_paths
    expect post_publication().status() == 201
    expect terms_in(get("/publication")) == in_order + ["cats", "dogs"]
    expect batches_from("", "starting_at=Apollo%209") == [in_order[4..] + sample_paths]
  })
}

test "numbers go by their value in subheadings, references and faults" with scenarios {
  with_server(() => {
    moon = add_heading("moon")
    for term in ["11", "8"] {
      saved = save_with(post_heading(term, parent: moon), "see", `["Luna 10","Luna 9"]`)
      expect saved.json_at("see") == `["Luna 9","Luna 10"]`
    }

    expect batches_from("", "limit=1").join([]) == ["moon", "moon/8", "moon/11"]
    expect person("bo").get("/faults").json_at("missing.0")
      == `{"heading":["moon","8"],"see":"Luna 9"}`
  })
}

test "rarer capitals sort with their small letters, and still tell terms apart" with scenarios {
  with_server(() => {
    _ = add_sample()
    in_order: List<Text> = ["ƿæter", "Ƿulf", "ƿynn", "ⲁⲅⲁⲡⲏ", "Ⲡⲁⲩⲗⲟⲥ", "ⲣⲱⲙⲉ"]
    for term in in_order.reversed() { _ = add_heading(term) }
    expect batches_from("", "limit=1").join([]) == sample_paths + in_order
    expect post_publication().status() == 201
    expect terms_in(get("/publication")) == ["cats", "dogs"] + in_order
    expect batches_from("", "starting_at={"Ƿ".percent_encode()}") == [in_order]
    expect batches_from("", "starting_at={"ⲡ".percent_encode()}") == [copy in_order[4..]]

    expect post_heading("ƿulf").status() == 201
    expect batches_from("", "limit=1").join([])[4..7] == ["ƿæter", "ƿulf", "Ƿulf"]
  })
}

test "Æ, Ø and ß sort as AE, O and SS" with scenarios {
  with_server(() => {
    in_order: List<Text> = [
      "Adams", "Æsop", "Africa", "oak", "Ørsted", "Oslo", "Strasbourg", "Straße", "Strauss",
    ]

    for term in in_order.reversed() { _ = add_heading(term) }
    expect terms_in(get("/headings")) == in_order
    expect terms_in(get("/headings?starting_at=aes")) == in_order[1..]
  })
}
