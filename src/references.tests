import random
import ./terms

// Reads "a/b" as the path to b under a.
fn path(name: Str) -> TermPath { name.split('/').map(term => terms.Term(term)) }

// Reads an index such as "a>b>c b", in which a refers to b and to c, and lists its faults that way.
fn faults_in(index: Str) -> (Text, Text) {
  listings = index.words().map(word => {
    names = word.split('>').list()
    Listing { path: path(names[0]), locators: [], see: names[1..].map(name => path(name)) }
  })

  found = faults(listings)
  (shown(found.missing), shown(found.circular))
}

fn shown(references: [Reference]) -> Text {
  references.map(it => "{it.heading.join("/")}>{it.see.join("/")}").join(" ")
}

test "chains and shared targets are no fault" {
  expect faults_in(each("", "a", "a>b b>c c", "a>b>c b>d c>d d")) == ("", "")
}

test "a missing target is named along with its heading" {
  expect faults_in("a>b b>x>B") == ("b>x b>B", "")
}

test "every circle is named, but not what leads into it, out of it or on to another" {
  expect faults_in("a>a") == ("", "a>a")
  expect faults_in("in>a a>b b>a>via via>c c>d d>c>x") == ("d>x", "a>b b>a c>d d>c")
}

test "a reference needs the whole path, and standing under a heading is no step in a circle" {
  expect faults_in("a>a/b/c a/b a/b/c d>b>b/c>a/c") == ("d>b d>b/c d>a/c", "")
  expect faults_in("a a/b>a a/b/c>a/b") == ("", "")
  expect faults_in("a a/b>a/b/c a/b/c>d d>a/b") == ("", "a/b>a/b/c a/b/c>d d>a/b")
}

type Name = Int where 0 <= it < 7

// Follows references from `from`, as a reader would, until nothing new turns up.
fn leads_to(references: [(Int, Int)], from: Int, to: Int) -> Bool {
  var visited: List<Int> = [from]
  for _ in references {
    for (heading, see) in references {
      if visited.has(heading) and not visited.has(see) { visited.push(see) }
    }
  }

  visited.has(to)
}

test "a reference is called circular just if it can lead back" (drawn: List<(Name, Name)>) {
  references =
    drawn.map(((heading, see)) => (Int(heading), Int(see))).sorted_by(((heading, _)) => heading)
  listings = List.filled_by(7, name => Listing {
    path: path("{name}"),
    locators: [],
    see: references.filter(((heading, _)) => heading == name).map(((_, see)) => path("{see}")),
  })

  expected = references
    .filter(((heading, see)) => leads_to(references, see, heading))
    .map(((heading, see)) => Reference { heading: path("{heading}"), see: path("{see}") })
  expect faults(listings) == Faults { missing: [], circular: expected }
}

// With a few references from each heading, there are chains, and circles of many sizes.
test "in a larger index with missing targets, just the faults are named" (seed: u64) {
  var rng = random.new(seed), names = List.filled_by(36, name => name)
  rng.shuffle(edit names)
  headings = names[..32]

  var listings = List<Listing>(), references = List<(Int, Int)>()
  for heading in headings {
    targets = List.filled_by(rng.below(4), _ => rng.below(36))
    listings.push(Listing {
      path: path("{heading}"),
      locators: [],
      see: targets.map(see => path("{see}")),
    })

    for see in targets { references.push((heading, see)) }
  }

  var expected = Faults { missing: [], circular: [] }
  for (heading, see) in references {
    named = Reference { heading: path("{heading}"), see: path("{see}") }
    if not headings.has(see) { expected.missing.push(named) }
    if leads_to(references, see, heading) { expected.circular.push(named) }
  }

  expect faults(listings) == expected
}
