// Finds the see-references that would leave a reader lost.
part proofs/references

import ./circles { Graph }
import ./outlines { Listing }
import ./paths { TermPath }

pub data Reference { heading: TermPath, see: TermPath }

// `missing` has the references to a heading that doesn't exist, and `circular` those on a circle.
pub data Faults { missing: List<Reference>, circular: List<Reference> }

pub fn Faults.is_empty(self) -> Bool { @missing.is_empty() and @circular.is_empty() }

spec fn has_heading(listings: [Listing], path: TermPath) -> Bool {
  any listing in listings { listing.path == path }
}

spec fn refers(listings: [Listing], from: TermPath, to: TermPath) -> Bool {
  any listing in listings { listing.path == from and listing.see.has(to) }
}

spec data Trail { stops: List<TermPath> }

// A reader can follow references along the trail, and ends up where they began.
spec fn is_circle(listings: [Listing], trail: Trail) -> Bool {
  stops = trail.stops
  stops.size >= 2
    and stops[0] == stops[stops.size - 1]
    and every at in 1..stops.size { refers(listings, stops[at - 1], stops[at]) }
}

spec fn is_on_circle(listings: [Listing], it: Reference) -> Bool {
  any trail: Trail {
    is_circle(listings, trail) and trail.stops[0] == it.heading and trail.stops[1] == it.see
  }
}

// No reference leads to a missing heading or around in a circle.
pub spec fn is_sound(listings: [Listing]) -> Bool {
  (every listing in listings {
    every target in listing.see { has_heading(listings, target) }
  }) and (every trail: Trail { not is_circle(listings, trail) })
}

pub fn faults(listings: [Listing]) -> Faults {
  claim terminates
  claim never panics
  claim result.is_empty() == is_sound(listings)
  claim every it: Reference {
    result.missing.has(it)
      == (refers(listings, it.heading, it.see) and not has_heading(listings, it.see))
  }

  claim every it: Reference { result.circular.has(it) == is_on_circle(listings, it) }

  rank = ranks(listings)
  references = all_references(listings)
  missing = references.filter(it => not rank.has(it.see))
  circular = references.filter(it => rank.has(it.see) and rank[it.see] == rank[it.heading])

  prove every it: Reference { circular.has(it) == is_on_circle(listings, it) } by {
    circles_share_a_rank(listings, rank, it)
  }

  prove if missing.size > 0 { missing.has(missing[0]) and not is_sound(listings) }
  prove if circular.size > 0 { is_on_circle(listings, circular[0]) }
  prove every trail: Trail {
    if is_circle(listings, trail) {
      circular.has(Reference { heading: trail.stops[0], see: trail.stops[1] })
    }
  }

  Faults { missing, circular }
}

fn all_references(listings: [Listing]) -> List<Reference> {
  claim every it: Reference { result.has(it) == refers(listings, it.heading, it.see) }

  listings.flat_map(listing => listing.see.map(see => Reference { heading: listing.path, see }))
}

// Ranks each heading above those that it refers to, except that the headings on a circle share a
// rank.
fn ranks(listings: [Listing]) -> Map<TermPath, Int> {
  claim are_ranks(listings, result)

  places = places_of(listings)
  graph = graph_of(listings, places)
  by_place = circles.ranks(graph)

  var rank = Map<TermPath, Int>()
  for path, place in places { rank[path] = by_place[place] }
  prove every path: TermPath {
    rank.has(path) == places.has(path)
      and if places.has(path) { rank[path] == by_place[places[path]] }
  }

  prove every it: Reference {
    if refers(listings, it.heading, it.see) and rank.has(it.see) {
      rank[it.see] < rank[it.heading]
        or (rank[it.see] == rank[it.heading] and is_on_circle(listings, it))
    }
  } by {
    prove circles.has_edge(graph, places[it.heading], places[it.see])
    if rank[it.see] == rank[it.heading] {
      walk_back_is_circle(listings, graph, places[it.heading], places[it.see], it)
    }
  }

  rank
}

fn places_of(listings: [Listing]) -> Map<TermPath, Int> {
  claim are_places(listings, result)

  var places = Map<TermPath, Int>()
  for at, listing in listings { places[listing.path] = at }
  places
}

// Each heading's node is its place among the listings. A missing target has no edge.
fn graph_of(listings: [Listing], places: Map<TermPath, Int>) -> Graph {
  proved require are_places(listings, places)
  claim has_only_references(listings, result)
  claim every it: Reference {
    if refers(listings, it.heading, it.see) and places.has(it.see) {
      circles.has_edge(result, places[it.heading], places[it.see])
    }
  }

  var graph = List.filled(listings.size, List<Int>())
  for listing in listings {
    graph[places[listing.path]].append(listing.see.filter_map(target => places.get(target)))
  }

  graph
}
