// What's true of the search after each step, and the lemmas that keep it so.
part of circles

spec fn Search.is_valid(self, graph: Graph) -> Bool {
  has_every_target(graph)
    and @marks.size == graph.size
    and 0 <= @next_rank <= graph.size - @unseen_count() - @groups.size
    and @marks_match()
    and @groups_are_in_order()
    and @has_walks(graph)
    and @misses_no_edge(graph)
    and @has_right_ranks(graph)
}

spec fn Search.unseen_count(self) -> Int { @marks.count(mark => mark is :unseen) }

spec fn Search.is_further_than(self, was: Search) -> Bool {
  @unseen_count() < was.unseen_count()
    or (@unseen_count() == was.unseen_count()
      and @pending.size + @groups.size < was.pending.size + was.groups.size)
}

spec fn Search.marks_match(self) -> Bool {
  (every node in @pending { 0 <= node < @marks.size })
    and (every at, node in @open { 0 <= node < @marks.size and @marks[node] == :open(at) })
    and (every node, mark in @marks {
      match mark {
        :unseen => @pending.has(node)
        :open(at) => 0 <= at < @open.size and @open[at] == node
        :ranked(rank) => rank < @next_rank
      }
    })
}

spec fn Search.groups_are_in_order(self) -> Bool {
  (@open.size == 0 or (@groups.size > 0 and @groups[0].first_open == 0))
    and (every group in @groups {
      0 <= group.first_open < @open.size and 0 <= group.first_pending <= @pending.size
    })
    and (every later in 0..@groups.size {
      every at in 0..later {
        @groups[at].first_open < @groups[later].first_open
          and @groups[at].first_pending <= @groups[later].first_pending
      }
    })
}

// The group's first node.
spec fn Search.root(self, group: Group) -> Int { @open.get(group.first_open) else -1 }

// An open node reaches those that were seen after it, and the root of its own group or any later
// one. A root reaches the pending targets of its own group and of later ones.
spec fn Search.has_walks(self, graph: Graph) -> Bool {
  (every later in 0..@open.size {
    every at in 0..later + 1 { reaches(graph, @open[at], @open[later]) }
  })
    and (every number, group in @groups {
      every at, node in @open {
        if number == @groups.size - 1 or at < @groups[number + 1].first_open {
          reaches(graph, node, @root(group))
        }
      }
    })
    and (every group in @groups {
      every at, node in @pending {
        if at >= group.first_pending { reaches(graph, @root(group), node) }
      }
    })
}

// An edge from an open node is still pending, unless it leads to a node that's ranked or isn't in
// an earlier group.
spec fn Search.misses_no_edge(self, graph: Graph) -> Bool {
  every group in @groups {
    every at, from in @open {
      if at >= group.first_open and 0 <= from < graph.size {
        every to in graph[from] {
          @marks.get(to) is some(:ranked(_))
            or (@marks.get(to) is some(:open(place)) and place >= group.first_open)
            or any index, node in @pending { index >= group.first_pending and node == to }
        }
      }
    }
  }
}

// What `ranks` claims is already true of the nodes that are ranked.
spec fn Search.has_right_ranks(self, graph: Graph) -> Bool {
  every from, targets in graph {
    if @marks.get(from) is some(:ranked(rank)) {
      every to in targets {
        @marks.get(to) is some(:ranked(other))
          and (other < rank or (other == rank and reaches(graph, to, from)))
      }
    }
  }
}

// The search is about to follow an edge to this node.
spec fn Search.is_next(self, node: Int) -> Bool {
  @pending.last() == node and every group in @groups { group.first_pending < @pending.size }
}

proof fn open_nodes_reach_next(search: Search, graph: Graph, next: Int) {
  require search.is_valid(graph), search.is_next(next)
  claim every node in search.open { reaches(graph, node, next) } by {
    reaches_on(graph, node, search.root(search.groups[search.groups.size - 1]), next)
  }
}

proof fn open_nodes_reach_past_next(search: Search, graph: Graph, next: Int) {
  require search.is_valid(graph), search.is_next(next)
  claim every node in search.open + [next] { reaches(graph, node, next) }
  claim every to in graph[next] { reaches(graph, next, to) } by {
    walk_reaches(graph, Walk { nodes: [next, to] }, next, to)
  }

  claim every node in search.open {
    every to in graph[next] { reaches(graph, node, to) }
  } by {
    walk_reaches(graph, Walk { nodes: [next, to] }, next, to)
    reaches_on(graph, node, next, to)
  }

  open_nodes_reach_next(search, graph, next)
  walk_reaches(graph, Walk { nodes: [next] }, next, next)
}

proof fn last_groups_reach_each_other(search: Search, graph: Graph, at: Int) {
  require search.is_valid(graph), search.groups.size > 0
  require 0 <= at < search.groups[search.groups.size - 1].first_open,
    search.is_next(search.open[at])
  claim search.groups.size >= 2
  claim every node in search.open {
    reaches(graph, node, search.root(search.groups[search.groups.size - 2]))
  } by {
    reaches_on(graph, node, search.open[at], search.root(search.groups[search.groups.size - 2]))
  }

  // The edge to `open[at]` is what closes the circle.
  open_nodes_reach_next(search, graph, search.open[at])
}

proof fn last_group_is_connected(search: Search, graph: Graph) {
  require search.is_valid(graph), search.groups.size > 0

  spec group = search.groups[search.groups.size - 1]
  claim every from in search.open {
    every to in group.first_open..search.open.size { reaches(graph, from, search.open[to]) }
  } by {
    reaches_on(graph, from, search.root(group), search.open[to])
  }
}

proof fn walk_reaches(graph: Graph, walk: Walk, from: Int, to: Int) {
  require walk.goes(graph, from, to)
  claim reaches(graph, from, to)
}

proof fn reaches_on(graph: Graph, from: Int, via: Int, to: Int) {
  require reaches(graph, from, via), reaches(graph, via, to)
  claim reaches(graph, from, to)

  prove every first: Walk {
    if first.goes(graph, from, via) { reaches(graph, from, to) }
  } by {
    prove every second: Walk {
      if second.goes(graph, via, to) { reaches(graph, from, to) }
    } by {
      walk_reaches(graph, Walk { nodes: first.nodes + second.nodes[1..] }, from, to)
    }
  }
}
