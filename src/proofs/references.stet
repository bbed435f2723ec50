// Why the references between headings of one rank are just those on a circle.
part of references

spec fn are_places(listings: [Listing], places: Map<TermPath, Int>) -> Bool {
  (every listing in listings { places.has(listing.path) })
    and every path, at in places { 0 <= at < listings.size and listings[at].path == path }
}

spec fn has_only_references(listings: [Listing], graph: Graph) -> Bool {
  graph.size == listings.size and every from, targets in graph {
    every to in targets {
      0 <= to < listings.size and refers(listings, listings[from].path, listings[to].path)
    }
  }
}

spec fn are_ranks(listings: [Listing], rank: Map<TermPath, Int>) -> Bool {
  (every path: TermPath { rank.has(path) == has_heading(listings, path) }) and every it: Reference {
    if refers(listings, it.heading, it.see) and rank.has(it.heading) and rank.has(it.see) {
      rank[it.see] < rank[it.heading]
        or (rank[it.see] == rank[it.heading] and is_on_circle(listings, it))
    }
  }
}

proof fn walk_back_is_circle(listings: [Listing], graph: Graph, from: Int, to: Int, it: Reference) {
  require has_only_references(listings, graph),
    circles.has_edge(graph, from, to),
    circles.reaches(graph, to, from)
  require it.heading == listings[from].path, it.see == listings[to].path
  claim is_on_circle(listings, it)

  prove every walk: circles.Walk {
    if walk.goes(graph, to, from) { is_on_circle(listings, it) }
  } by {
    trail = Trail {
      stops: [it.heading] + walk.nodes.map(node => listings.get(node)?.path else it.heading),
    }

    prove every at in 0..walk.nodes.size {
      0 <= walk.nodes[at] < listings.size and trail.stops[at + 1] == listings[walk.nodes[at]].path
    }

    prove is_circle(listings, trail)
  }
}

proof fn circles_share_a_rank(listings: [Listing], rank: Map<TermPath, Int>, it: Reference) {
  require are_ranks(listings, rank)
  claim is_on_circle(listings, it)
    == (refers(listings, it.heading, it.see)
      and rank.has(it.see)
      and rank[it.see] == rank[it.heading])

  prove every trail: Trail {
    if is_circle(listings, trail) {
      rank.has(trail.stops[1])
        and rank.has(trail.stops[0])
        and rank[trail.stops[1]] == rank[trail.stops[0]]
    }
  } by {
    // The rank can't rise on the first step, nor on the way back to the start.
    rank_never_rises(listings, rank, trail, 0, 1)
    rank_never_rises(listings, rank, trail, 1, trail.stops.size - 1)
  }
}

proof fn rank_never_rises(
  listings: [Listing],
  rank: Map<TermPath, Int>,
  trail: Trail,
  from: Int,
  to: Int,
) {
  require are_ranks(listings, rank), is_circle(listings, trail), 0 <= from <= to < trail.stops.size
  claim rank.has(trail.stops[from])
    and rank.has(trail.stops[to])
    and rank[trail.stops[to]] <= rank[trail.stops[from]]
  decreases to

  if to > from { rank_never_rises(listings, rank, trail, from, to - 1) }
}
