// A draft is the name by which an editor says which state of the index to publish.
import codec
import json
import sha256
import ./outlines { Listing }
import ./state { Layout }

// It's a hash of all that an edition takes from the index. So no change has to remember to outdate
// a draft, and there's nothing saved for a restart or a restore to get wrong.
pub fn name_of(layout: Layout, listings: [Listing]) -> Text {
  var hash = sha256.Sha256.new()
  hash.add(json.encode((layout.stamp, layout.revision)))
  for listing in listings { hash.add(json.encode(listing)) }
  codec.hex(hash.digest())
}

test "a draft tells apart indexes that differ only in where one part ends and the next begins" {
  indexes: List<List<Listing>> = [
    [],
    [Listing { path: ["ab"], locators: [], see: [] }],
    [Listing { path: ["a", "b"], locators: [], see: [] }],
    [Listing { path: ["a"], locators: [], see: [["b"]] }],
    [Listing { path: ["a"], locators: [], see: [["b"], ["c"]] }],
    [Listing { path: ["a"], locators: [], see: [["b", "c"]] }],
    [
      Listing { path: ["a"], locators: [], see: [] },
      Listing { path: ["b"], locators: [], see: [] },
    ],
  ]

  names = indexes.map(listings => name_of(Layout { stamp: 0, revision: 0 }, listings))
  expect Set.of(names).size == indexes.size
}
