// A directed graph that has no cycles. Its nodes are numbered from 0.
import graph { Graph }

pub type Dag {
  // The nodes that each node points to.
  pub readonly edges: List<List<Size>>,
  // Every node, each after those that it points to.
  pub readonly order: List<Size>,
  // Each node's position in `order`.
  pub readonly ranks: List<Size>,
}
  claim @order.size == @edges.size and @ranks.size == @edges.size
  claim every node in @order { node < @edges.size }
  claim every node, rank in @ranks { rank < @order.size and @order[rank] == node }
  claim every node, targets in @edges {
    every target in targets { target < @ranks.size and @ranks[target] < @ranks[node] }
  }

// Each node points to the next, and the last points to the first.
pub data Cycle { nodes: List<Size> }

pub fn Dag.of(take edges: List<List<Size>>) -> Dag {
  claim if succeeds { result.edges == old edges }

  pairs = edge_pairs(edges)
  whole = Graph.from_edges(edges.size, pairs) else panic("every edge leads to a node")
  sorted = whole.reverse_toposort() catch found { fail shortest_cycle(whole, found.nodes) }
  var ranks = List<Size>.filled(edges.size, 0)
  for rank, node in reverse sorted {
    invariant ranks.size == edges.size
    invariant every later in rank..sorted.size {
      ranks[sorted[later]] <= later and sorted[ranks[sorted[later]]] == sorted[later]
    }

    ranks[node] = rank
  }

  Dag { edges, order: sorted.map(node => Size(node)), ranks }
}

fn edge_pairs(edges: [List<Size>]) -> List<(Int, Int)> {
  claim every node, targets in edges {
    every target in targets { result.has((node, target)) }
  }

  var pairs = List<(Int, Int)>()
  for node, targets in edges {
    for target in targets { pairs.push((node, target)) }
  }

  pairs
}

// Returns the shortest cycle through any of these nodes. The first that a search meets can wander
// through hundreds of nodes, which explains nothing to a reader.
fn shortest_cycle(whole: Graph, nodes: [u32]) -> Cycle {
  paths = nodes.filter_map(start => whole.shortest_path(start, node => node == start))
  shortest = paths.min_by(path => path.size) else panic("these nodes are on a cycle")
  Cycle { nodes: shortest[..shortest.size - 1].map(node => Size(node)) }
}

// Whether each node of `path` points to the next.
pub spec fn Dag.is_path(self, path: [Size]) -> Bool {
  (every node in path { node < @edges.size })
    and every at in 1..path.size { @edges[path[at - 1]].has(path[at]) }
}

pub proof fn no_path_returns(dag: Dag, path: [Size]) {
  require dag.is_path(path)
  claim every at in 1..path.size { path[at] != path[0] }

  prove every at in 1..path.size { dag.ranks[path[at]] < dag.ranks[path[0]] }
}
