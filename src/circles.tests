import graph as library

expect ranks([]).is_empty()
expect ranks([[1], [2], []]) == [2, 1, 0]
expect ranks([[1], [2], [1, 3], [3]]) == [2, 1, 1, 0]

type Node = Int where 0 <= it < 24

test "nodes share a rank just if the graph library puts them together" (edges: List<(Node, Node)>) {
  var graph = List.filled(24, List<Int>())
  for (from, to) in edges { graph[from].push(to) }

  rank = ranks(graph)
  labels = library.Graph.of_lists(graph).strongly_connected_components().labels
  for a in 0..24 {
    for b in 0..24 { expect (rank[a] == rank[b]) == (labels[a] == labels[b]) }
  }
}

test "a long chain and a long circle need no deep recursion" {
  chain: Graph = List.filled_by(50_000, node => if node == 0 { [] } else { [node - 1] })
  expect ranks(chain) == List.filled_by(50_000, node => node)

  circle: Graph = List.filled_by(50_000, node => [(node + 1) % 50_000])
  expect ranks(circle).all(rank => rank == 0)
}
