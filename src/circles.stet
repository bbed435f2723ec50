// Finds the circles in a graph whose nodes are numbered from 0, in time linear in its size. This is
// Gabow's path-based search for strongly connected components. The graph library has a search for
// them too, but that one isn't proved.
part proofs/circles

// For each node, the targets of the edges that leave it.
pub type Graph = List<List<Int>>

pub spec fn has_edge(graph: Graph, from: Int, to: Int) -> Bool {
  0 <= from < graph.size and graph[from].has(to)
}

pub spec fn has_every_target(graph: Graph) -> Bool {
  every targets in graph {
    every to in targets { 0 <= to < graph.size }
  }
}

pub spec data Walk { nodes: List<Int> }

pub spec fn Walk.goes(self, graph: Graph, from: Int, to: Int) -> Bool {
  @nodes.size >= 1
    and @nodes[0] == from
    and @nodes[@nodes.size - 1] == to
    and every at in 1..@nodes.size { has_edge(graph, @nodes[at - 1], @nodes[at]) }
}

pub spec fn reaches(graph: Graph, from: Int, to: Int) -> Bool {
  opaque
  any walk: Walk { walk.goes(graph, from, to) }
}

// Ranks each node above its targets, except that the nodes on a circle share a rank.
pub fn ranks(graph: Graph) -> List<Int> {
  proved require has_every_target(graph)
  claim terminates
  claim never panics
  claim result.size == graph.size
  claim every from, targets in graph {
    every to in targets {
      result[to] < result[from] or (result[to] == result[from] and reaches(graph, to, from))
    }
  }

  var search = Search {
    marks: List.filled(graph.size, Mark.unseen),
    pending: List.filled_by(graph.size, node => node),
  }

  while not search.is_finished() {
    // Once nothing is open or pending, this says that every node has the right rank.
    invariant search.is_valid(graph)
    decreases (search.unseen_count(), search.pending.size + search.groups.size)

    search.step(graph)
  }

  search.marks.map(mark => if mark is :ranked(rank) { rank } else { panic("every node is ranked") })
}

// An open node is one that's seen and not yet ranked. Its mark has its place in `Search.open`.
type Mark = unseen | open(Int) | ranked(Int)

// Open nodes that can all reach each other. They begin at `first_open` in `Search.open`, and their
// edges at `first_pending` in `Search.pending`.
data Group { first_open: Int, first_pending: Int }

type Search {
  marks: List<Mark>,
  pending: List<Int>,  // The nodes to start from, and then the targets of edges still to follow.
  open: List<Int> = [],  // In the order that they were seen.
  groups: List<Group> = [],  // Each one leads on to the next.
  next_rank: Int = 0,
}

fn Search.is_finished(self) -> Bool { @groups.is_empty() and @pending.is_empty() }

fn Search.step(edit self, graph: Graph) {
  proved require @is_valid(graph), not @is_finished()
  claim @is_valid(graph)
  claim @is_further_than(old self)

  if @groups.last() is some(group) and group.first_pending == @pending.size {
    return @rank_last_group(graph)
  }

  node = @pending[@pending.size - 1]
  match @marks[node] {
    :unseen => {
      proof open_nodes_reach_past_next(self, graph, node)
      _ = @pending.pop()
      @marks[node] = :open(@open.size)
      @groups.push(Group { first_open: @open.size, first_pending: @pending.size })
      @open.push(node)
      @pending.extend(graph[node])
    }
    // This edge leads back to an earlier group, so the last group joins the one before it. The edge
    // stays pending, since there may be more to join.
    :open(at) if at < @groups[@groups.size - 1].first_open => {
      proof last_groups_reach_each_other(self, graph, at)
      _ = @groups.pop()
    }
    :open(_) | :ranked(_) => { _ = @pending.pop() }
  }
}

// All of the group's edges have been followed, so no other node can join it.
fn Search.rank_last_group(edit self, graph: Graph) {
  proved require @is_valid(graph), @groups.last()?.first_pending == @pending.size
  claim @is_valid(graph)
  claim @is_further_than(old self)

  spec was = self
  proof last_group_is_connected(self, graph)
  Group { first_open, .. } = @groups.pop() else panic("there's a group")
  for at in first_open..@open.size {
    invariant @marks.size == was.marks.size and @unseen_count() == was.unseen_count()
    invariant every node, mark in was.marks {
      @marks[node]
        == if mark is :open(place) and first_open <= place < at {
          :ranked(@next_rank)
        } else {
          mark
        }
    }

    @marks[@open[at]] = :ranked(@next_rank)
  }

  @open.truncate(first_open)
  @next_rank += 1
}
