// Why the references between headings of one rank are just those on a circle.
part of references

spec fn are_places(entries: [Listing], places: Map<TermPath, Int>) -> Bool {
  (every entry in entries { places.has(entry.path) })
    and every path, at in places { 0 <= at < entries.size and entries[at].path == path }
}

spec fn has_only_references(entries: [Listing], graph: Graph) -> Bool {
  graph.size == entries.size and every from, targets in graph {
    every to in targets {
      0 <= to < entries.size and refers(entries, entries[from].path, entries[to].path)
    }
  }
}

spec fn are_ranks(entries: [Listing], rank: Map<TermPath, Int>) -> Bool {
  (every path: TermPath { rank.has(path) == has_heading(entries, path) }) and every it: Reference {
    if refers(entries, it.heading, it.see) and rank.has(it.heading) and rank.has(it.see) {
      rank[it.see] < rank[it.heading]
        or (rank[it.see] == rank[it.heading] and is_on_circle(entries, it))
    }
  }
}

proof fn walk_back_is_circle(entries: [Listing], graph: Graph, from: Int, to: Int, it: Reference) {
  require has_only_references(entries, graph),
    circles.has_edge(graph, from, to),
    circles.reaches(graph, to, from)
  require it.heading == entries[from].path, it.see == entries[to].path
  claim is_on_circle(entries, it)

  prove every walk: circles.Walk {
    if walk.goes(graph, to, from) { is_on_circle(entries, it) }
  } by {
    trail = Trail {
      stops: [it.heading] + walk.nodes.map(node => entries.get(node)?.path else it.heading),
    }

    prove every at in 0..walk.nodes.size {
      0 <= walk.nodes[at] < entries.size and trail.stops[at + 1] == entries[walk.nodes[at]].path
    }

    prove is_circle(entries, trail)
  }
}

proof fn circles_share_a_rank(entries: [Listing], rank: Map<TermPath, Int>, it: Reference) {
  require are_ranks(entries, rank)
  claim is_on_circle(entries, it)
    == (refers(entries, it.heading, it.see)
      and rank.has(it.see)
      and rank[it.see] == rank[it.heading])

  prove every trail: Trail {
    if is_circle(entries, trail) {
      rank.has(trail.stops[1])
        and rank.has(trail.stops[0])
        and rank[trail.stops[1]] == rank[trail.stops[0]]
    }
  } by {
    // The rank can't rise on the first step, nor on the way back to the start.
    rank_never_rises(entries, rank, trail, 0, 1)
    rank_never_rises(entries, rank, trail, 1, trail.stops.size - 1)
  }
}

proof fn rank_never_rises(
  entries: [Listing],
  rank: Map<TermPath, Int>,
  trail: Trail,
  from: Int,
  to: Int,
) {
  require are_ranks(entries, rank), is_circle(entries, trail), 0 <= from <= to < trail.stops.size
  claim rank.has(trail.stops[from])
    and rank.has(trail.stops[to])
    and rank[trail.stops[to]] <= rank[trail.stops[from]]
  decreases to

  if to > from { rank_never_rises(entries, rank, trail, from, to - 1) }
}
