// A directed graph that has no cycles. Its nodes are numbered from 0.
import bitset { BitSet }
import graph { Graph }
import ./sorting { Cycle, is_cycle }

pub type Dag {
  // The nodes that each node points to.
  pub readonly edges: List<List<Size>>,
  // Every node, each after those that it points to.
  pub readonly order: List<Size>,
  // Each node's position in `order`.
  pub readonly ranks: List<Size>,
}
  claim @order.size == @edges.size and @ranks.size == @edges.size
  claim every rank, node in @order { @ranks.get(node) == rank }
  claim every node, rank in @ranks { rank < @order.size and @order[rank] == node }
  claim every node, targets in @edges {
    every target in targets { target < @ranks.size and @ranks[target] < @ranks[node] }
  }

pub type Weight = Int where it >= 0

// Fails with a short Cycle if there's any.
pub fn Dag.of(take edges: List<List<Size>>) -> Dag {
  claim if succeeds { result.edges == old edges }
  claim if fails Cycle(cycle) { is_cycle(old edges, cycle.nodes) }

  sorted = sorting.sort(edges) catch found { fail shortened(edges, found) }
  Dag { edges, order: sorted.order, ranks: sorted.ranks }
}

// Returns a short cycle, as the first that a search meets can wander through thousands of nodes and
// explains nothing to a reader. If some node is on every cycle, as a move's destination is, it's a
// shortest one.
fn shortened(edges: [List<Size>], found: Cycle) -> Cycle {
  claim if is_cycle(edges, found.nodes) { is_cycle(edges, result.nodes) }

  whole = Graph.of(edges, (edit builder, targets) => for target in targets { builder.add(target) })

  // Each candidate costs a search of the graph, so they come from a cycle that's already short.
  candidates = way_round(whole, found.nodes[0])
  start = candidates.min_by(node => way_round(whole, node).size) else panic("a cycle has a node")
  nodes = way_round(whole, start)

  // The graph library claims nothing about its paths, so one is only used if it passes this test.
  if leads_round(edges, nodes) { Cycle { nodes } } else { found }
}

fn way_round(whole: Graph, start: Size) -> List<Size> {
  path = whole.shortest_path(start, node => node == start) else panic("this node is on a cycle")
  path[..path.size - 1].map(node => Size(node))
}

fn leads_round(edges: [List<Size>], nodes: [Size]) -> Bool {
  claim result == is_cycle(edges, nodes)

  last = nodes.last() else return false
  nodes.all(node => node < edges.size)
    and edges[last].has(nodes[0])
    and every at in 1..nodes.size { edges[nodes[at - 1]].has(nodes[at]) }
}

pub spec fn Dag.is_path(self, path: [Size]) -> Bool { sorting.is_path(@edges, path) }

pub proof fn no_path_returns(dag: Dag, path: [Size]) {
  require dag.is_path(path)
  claim every at in 1..path.size { path[at] != path[0] }

  prove every at in 1..path.size { dag.ranks[path[at]] < dag.ranks[path[0]] }
}

// Whether a path of one edge or more leads from `from` to `to`. The test of the ranks is true of
// every edge, and is only there to show that the recursion ends.
pub spec fn Dag.reaches(self, from: Size, to: Size) -> Bool {
  decreases @ranks.get(from) else 0

  from < @edges.size and any next in @edges[from] {
    next == to or (@ranks[next] < @ranks[from] and @reaches(next, to))
  }
}

// Returns the nodes that each node reaches.
pub fn Dag.reachable(self) -> List<BitSet> {
  claim result.size == @edges.size
  claim every from, set in result {
    every to: Size { set.has(to) == @reaches(from, to) }
  }

  var sets = List.filled(@edges.size, BitSet.new())
  for rank, node in @order {
    invariant every from, set in sets {
      if @ranks[from] < rank {
        every to: Size { set.has(to) == @reaches(from, to) }
      }
    }

    sets[node] = gather(@edges[node], sets)
  }

  sets
}

// Returns the `nodes`, together with all that's in their `sets`.
fn gather(nodes: [Size], sets: [BitSet]) -> BitSet {
  require every node in nodes { node < sets.size }
  claim every to: Size {
    result.has(to) == any node in nodes { node == to or sets[node].has(to) }
  }

  var gathered = BitSet.new()
  for node in nodes {
    gathered.add(node)
    gathered.add_all(sets[node])
  }

  gathered
}

// The same graph with every edge turned round.
pub fn Dag.reversed(self) -> Dag {
  claim is_reverse(result, self)

  var edges = List.filled(@edges.size, List<Size>())
  for node, targets in @edges {
    for at, each in targets {
      invariant every target, sources in edges {
        every source: Size {
          sources.has(source)
            == ((source < node and @edges[source].has(target))
              or (source == node and targets[..at].has(target)))
        }
      }

      edges[each].push(node)
    }
  }

  Dag { edges, order: @order.reversed(), ranks: @ranks.map(rank => Size(@order.size - 1 - rank)) }
}

// Returns a path whose nodes' weights have the largest sum.
pub fn Dag.heaviest_path(self, weights: [Weight]) -> List<Size> {
  require weights.size == @edges.size
  claim @is_path(result)
  claim every other: List<Size> {
    if @is_path(other) { weight_of(other, weights) <= weight_of(result, weights) }
  }

  heaviest = @heaviest_from_each(weights)
  prove every other: List<Size> {
    if @is_path(other) and other.size > 0 { weight_of(other, weights) <= heaviest[other[0]] }
  } by {
    no_path_is_heavier(self, weights, heaviest, other)
  }

  start = heaviest.find_max_by(weight => weight) else return []
  var path: List<Size> = [start], node: Size = start
  loop {
    invariant @is_path(path) and path.last() == node
    invariant weight_of(path, weights) - weights[node] + heaviest[node] == heaviest[start]

    next = heaviest_of(@edges[node], heaviest) else return path
    path.push(next)
    node = next
  }
}

// Returns the weight of the heaviest path that starts at each node.
pub fn Dag.heaviest_from_each(self, weights: [Weight]) -> List<Weight> {
  require weights.size == @edges.size
  claim result.size == @edges.size
  claim every node in 0..@edges.size { @is_heaviest_from(node, weights, result) }

  var heaviest = List<Weight>.filled(@edges.size, 0)
  for rank, node in @order {
    invariant every done in 0..@edges.size {
      if @ranks[done] < rank { @is_heaviest_from(done, weights, heaviest) }
    }

    rest = if heaviest_of(@edges[node], heaviest) is some(next) { heaviest[next] } else { 0 }
    heaviest[node] = weights[node] + rest
  }

  heaviest
}

fn heaviest_of(nodes: [Size], heaviest: [Weight]) -> Size? { nodes.max_by(node => heaviest[node]) }

pub spec fn weight_of(path: [Size], weights: [Weight]) -> Int {
  path.sum(node => weights.get(node) else 0)
}

pub spec fn Dag.is_heaviest_from(self, node: Int, weights: [Weight], heaviest: [Weight]) -> Bool {
  (every next in @edges[node] { heaviest[node] >= weights[node] + heaviest[next] })
    and if @edges[node].is_empty() {
      heaviest[node] == weights[node]
    } else {
      any next in @edges[node] { heaviest[node] == weights[node] + heaviest[next] }
    }
}

proof fn no_path_is_heavier(dag: Dag, weights: [Weight], heaviest: [Weight], path: [Size]) {
  require weights.size == dag.edges.size, heaviest.size == dag.edges.size
  require every node in 0..dag.edges.size { dag.is_heaviest_from(node, weights, heaviest) }
  require dag.is_path(path), path.size > 0
  claim weight_of(path, weights) <= heaviest[path[0]]

  if path.size > 1 { no_path_is_heavier(dag, weights, heaviest, path[1..]) }
}

pub spec fn is_reverse(back: Dag, dag: Dag) -> Bool {
  back.edges.size == dag.edges.size and every from in 0..dag.edges.size {
    every to in 0..dag.edges.size { back.edges[to].has(from) == dag.edges[from].has(to) }
  }
}

pub proof fn reversal_keeps_paths(back: Dag, dag: Dag, from: Size, to: Size) {
  require is_reverse(back, dag), from < dag.edges.size, to < dag.edges.size
  claim back.reaches(to, from) == dag.reaches(from, to)

  // Each graph is the other's reverse, so one lemma gives both directions.
  path_reverses(back, dag, from, to)
  path_reverses(dag, back, to, from)  // from `back` to `dag`
}

proof fn path_reverses(back: Dag, dag: Dag, from: Size, to: Size) {
  require is_reverse(back, dag), from < dag.edges.size, to < dag.edges.size
  decreases dag.ranks[from]
  claim if dag.reaches(from, to) { back.reaches(to, from) }

  if dag.edges[from].first_where(next => dag.reaches(next, to)) is some(next) {
    path_reverses(back, dag, next, to)
    path_extends(back, to, next, from)
  }
}

proof fn path_extends(dag: Dag, from: Size, middle: Size, to: Size) {
  require from < dag.edges.size, middle < dag.edges.size, dag.edges[middle].has(to)
  decreases dag.ranks[from]
  claim if dag.reaches(from, middle) { dag.reaches(from, to) }

  if dag.edges[from].first_where(next => dag.reaches(next, middle)) is some(next) {
    path_extends(dag, next, middle, to)
  }
}
