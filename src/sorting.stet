// Puts a graph's nodes in order, or finds a cycle. The graph library does this too, but it doesn't
// claim that a failure means a cycle, and that's what makes it right to refuse a move.

// Each node points to the next, and the last points to the first.
pub data Cycle { nodes: List<Size> }

// Whether each node of `path` points to the next.
pub spec fn is_path(edges: [List<Size>], path: [Size]) -> Bool {
  (every node in path { node < edges.size })
    and every at in 1..path.size { edges[path[at - 1]].has(path[at]) }
}

pub spec fn is_cycle(edges: [List<Size>], nodes: [Size]) -> Bool {
  not nodes.is_empty() and is_path(edges, nodes) and edges[nodes[nodes.size - 1]].has(nodes[0])
}

// `order` has every node, each after those that it points to, and `ranks` has their positions.
pub data Sorted { order: List<Size>, ranks: List<Size> }

type Mark = unseen | on_path | done

// A depth-first search. `places` has each node's position in `path`, or in `order` once it's done.
// `followed` counts each node's edges that are known to lead to a node that's done.
type Search {
  edges: [List<Size>],
  marks: List<Mark>,
  places: List<Size>,
  followed: List<Size>,
  path: List<Size> = [],
  order: List<Size> = [],
}
  claim @marks.size == @edges.size and @places.size == @edges.size and @followed.size == @edges.size
  claim every targets in @edges {
    every target in targets { target < @edges.size }
  }
  claim is_path(@edges, @path)
  claim every at, node in @path { @marks[node] == :on_path and @places[node] == at }
  claim every node, mark in @marks {
    if mark == :on_path { @path.get(@places[node]) == node }
  }
  claim @order.size == @marks.count(mark => mark == :done)
  claim every at, node in @order { @marks.get(node) == :done and @places[node] == at }
  claim every node, targets in @edges {
    every at, target in targets {
      if at < @followed[node] { @marks[target] == :done }
    }
  }
  claim every node, mark in @marks {
    if mark == :done {
      @order.get(@places[node]) == node and every target in @edges[node] {
        @marks[target] == :done and @places[target] < @places[node]
      }
    }
  }

pub fn sort(edges: [List<Size>]) -> Sorted {
  require every targets in edges {
    every target in targets { target < edges.size }
  }

  claim never panics
  claim terminates
  claim if fails Cycle(cycle) { is_cycle(edges, cycle.nodes) }
  claim if succeeds {
    result.order.size == edges.size and result.ranks.size == edges.size
  }

  claim if succeeds {
    every rank, node in result.order { result.ranks.get(node) == rank }
  }

  claim if succeeds {
    every node, rank in result.ranks { result.order.get(rank) == node }
  }

  claim if succeeds {
    every node, targets in edges {
      every target in targets { result.ranks[target] < result.ranks[node] }
    }
  }

  var search = Search {
    edges,
    marks: List.filled(edges.size, Mark.unseen),
    places: List<Size>.filled(edges.size, 0),
    followed: List<Size>.filled(edges.size, 0),
  }

  for root in 0..edges.size {
    invariant search.edges == edges and search.path.is_empty()
    invariant every node in 0..root { search.marks[node] == :done }

    if search.marks[root] == :unseen { search.enter(root) }
    while not search.path.is_empty() {
      decreases (search.marks.count(mark => mark == :unseen), search.path.size, search.edges_left())
      invariant search.edges == edges
      invariant every node in 0..=root { search.marks[node] != :unseen }

      search.step()
    }
  }

  Sorted { order: search.order, ranks: search.places }
}

fn Search.step(edit self) {
  require not @path.is_empty()
  claim if fails Cycle(cycle) { is_cycle(@edges, cycle.nodes) }

  node = @path[@path.size - 1]
  next = @edges[node].get(@followed[node]) else return @finish(node)
  match @marks[next] {
    :unseen => @enter(next)
    :on_path => fail Cycle { nodes: @path[@places[next]..] }
    :done => @followed[node] += 1
  }
}

fn Search.enter(edit self, node: Size) {
  proved require @marks.get(node) == :unseen
  proved require if @path.last() is some(last) { @edges[last].has(node) }

  @marks[node] = :on_path
  @places[node] = @path.size
  @path.push(node)
}

fn Search.finish(edit self, node: Size) {
  proved require @path.last() == node and @followed[node] >= @edges[node].size

  _ = @path.pop()
  @marks[node] = :done
  @places[node] = @order.size
  @order.push(node)
}

// How many edges of the path's last node are still to be followed.
spec fn Search.edges_left(self) -> Int {
  node = @path.last() else return 0
  max(@edges[node].size - @followed[node], 0)
}
