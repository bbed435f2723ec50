// How an edition is saved: a line for each heading, indented as in a printed index. With a whole
// path in each line, the largest index would be over the store's limit of 64 MiB for a row.
import ./pages { Locator }
import ./paths { TermPath }
import ./state { Entry, Line }
import ./terms { Term }

// What a heading says, along with its place in the index.
pub data Listing { path: TermPath, locators: List<Locator>, see: List<TermPath> }

// Each line stands under the last one that's a level higher.
pub fn listings_in(lines: [Line]) -> List<Listing> {
  claim terminates
  claim never panics

  var listings = List<Listing>(), path = List<Term>()
  for Line { level, entry } in lines {
    path.truncate(level - 1)
    path.push(entry.term)
    listings.push(Listing { path: TermPath(path), locators: entry.locators, see: entry.see })
  }

  listings
}

// The listings have to be in reading order, or a heading would end up under the wrong parent.
pub fn lines_of(listings: [Listing]) -> List<Line> {
  claim listings_in(result) == listings

  lines = listings.map(it => Line {
    level: it.path.size,
    entry: Entry { term: it.path[it.path.size - 1], locators: it.locators, see: it.see },
  })

  if listings_in(lines) != listings { panic("each heading follows its parent") }
  lines
}

test "the lines of an index give back each heading's path" {
  paths: List<TermPath> = [["a"], ["a", "b"], ["a", "b", "c"], ["a", "b", "d"], ["a", "e"], ["f"]]
  lines = lines_of(paths.map(path => Listing { path, locators: [], see: [] }))
  expect lines.map(it => "{it.level}{it.entry.term}").join(" ") == "1a 2b 3c 3d 2e 1f"
  expect listings_in(lines).map(it => it.path) == paths
}
