// How an edition is saved: a line for each heading, indented as in a printed index. With a whole
// path in each line, the largest index would be over the store's limit of 64 MiB for a row.
import json { Json }
import ./pages { Locator }
import ./paths { TermPath }
import ./state { Entry, Line }
import ./terms { Term }

// What a heading says, along with its place in the index.
pub data Listing is Json { path: TermPath, locators: List<Locator>, see: List<TermPath> }

// Each line stands under the last one that's a level higher.
pub fn listings_in(lines: [Line]) -> List<Listing> {
  claim terminates
  claim never panics
  claim are_listings_in(lines, result)

  var listings = List<Listing>(), path = List<Term>()
  for at, Line { level, entry } in lines {
    invariant are_listings_in(lines[..at], listings) and path == path_before(listings, at)

    path.truncate(level - 1)
    path.push(entry.term)
    listings.push(Listing { path: TermPath(path), locators: entry.locators, see: entry.see })
  }

  listings
}

spec fn are_listings_in(lines: [Line], listings: [Listing]) -> Bool {
  listings.size == lines.size and every at, line in lines {
    before = path_before(listings, at)
    listings[at].path == before[..min(line.level - 1, before.size)] + [line.entry.term]
      and listings[at].locators == line.entry.locators
      and listings[at].see == line.entry.see
  }
}

spec fn path_before(listings: [Listing], at: Int) -> [Term] {
  if 0 < at <= listings.size { listings[at - 1].path } else { [] }
}

// The listings have to be in reading order, or a heading would end up under the wrong parent.
pub fn lines_of(take listings: List<Listing>) -> List<Line> {
  claim listings_in(result) == old listings

  var lines = List<Line>(), before = List<Term>()
  for at, listing in take listings {
    invariant are_listings_in(lines, (old listings)[..at])
      and before == path_before(old listings, at)

    Listing { path, locators, see } = take listing
    above = path.size - 1
    if above > before.size or before[..above] != path[..above] {
      panic("each heading follows its parent")
    }

    lines.push(Line { level: path.size, entry: Entry { term: path[above], locators, see } })
    before = path
  }

  proof listings_agree(lines, listings_in(lines), old listings, lines.size)
  lines
}

proof fn listings_agree(lines: [Line], some_listings: [Listing], others: [Listing], count: Int) {
  require are_listings_in(lines, some_listings),
    are_listings_in(lines, others),
    0 <= count <= lines.size
  claim every at in 0..count { some_listings[at] == others[at] }
  decreases count

  if count > 0 { listings_agree(lines, some_listings, others, count - 1) }
}

test "the lines of an index give back each heading's path" {
  paths: List<TermPath> = [["a"], ["a", "b"], ["a", "b", "c"], ["a", "b", "d"], ["a", "e"], ["f"]]
  lines = lines_of(paths.map(path => Listing { path, locators: [], see: [] }))
  expect lines.map(it => "{it.level}{it.entry.term}").join(" ") == "1a 2b 3c 3d 2e 1f"
  expect listings_in(lines).map(it => it.path) == paths
}
