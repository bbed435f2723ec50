// Reads an index such as "a>b>c b", in which a refers to b and to c, and lists its faults that way.
fn faults_in(index: Str) -> (Text, Text) {
  entries = index.words().map(word => {
    names = word.split('>').list()
    Entry { term: names[0], locators: [], see: names[1..].map(name => Term(name)) }
  })

  found = faults(entries)
  (shown(found.missing), shown(found.circular))
}

fn shown(references: [Reference]) -> Text {
  references.map(it => "{it.heading}>{it.see}").join(" ")
}

test "chains and shared targets are no fault" {
  expect faults_in(each("", "a", "a>b b>c c", "a>b>c b>d c>d d")) == ("", "")
}

test "a missing target is named along with its heading" {
  expect faults_in("a>b b>x>B") == ("b>x b>B", "")
}

test "every circle is named, but not what leads into it, out of it or on to another" {
  expect faults_in("a>a") == ("", "a>a")
  expect faults_in("in>a a>b b>a>via via>c c>d d>c>x") == ("d>x", "a>b b>a c>d d>c")
}

type Name = Int where 0 <= it < 7

// Follows references from `from`, as a reader would, until nothing new turns up.
fn leads_to(references: [(Name, Name)], from: Name, to: Name) -> Bool {
  var visited: List<Name> = [from]
  for _ in references {
    for (heading, see) in references {
      if visited.has(heading) and not visited.has(see) { visited.push(see) }
    }
  }

  visited.has(to)
}

test "a reference is called circular just if it can lead back" (drawn: List<(Name, Name)>) {
  references = drawn.sorted_by(((heading, _)) => heading)
  entries = List.filled_by(7, name => Entry {
    term: "{name}",
    locators: [],
    see: references.filter(((heading, _)) => heading == name).map(((_, see)) => Term("{see}")),
  })

  expected = references
    .filter(((heading, see)) => leads_to(references, see, heading))
    .map(((heading, see)) => Reference { heading: "{heading}", see: "{see}" })
  expect faults(entries) == Faults { missing: [], circular: expected }
}
