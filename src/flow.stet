// Finds the most that can flow through a network, by Dinic's algorithm. The graph library's
// max_flow won't do, since it can't start from a given flow, and stops at 2^32 paise an edge.
part proofs/flow

import ./values { Rupees }

pub data Edge { from: Int, to: Int, capacity: Rupees, carried: Rupees }

// A step back along an edge takes away from what it carries. It repeats where it ends, since most
// steps are ruled out by that, with no need to load the edge.
data Step { edge: Int, is_back: Bool, end: Int }

pub type Network { pub readonly edges: List<Edge>, leaving: List<List<Step>> }
  claim every edge in @edges { 0 <= edge.carried <= edge.capacity }
  claim lists_steps(@leaving, @edges)

pub spec fn inflow(edges: [Edge], node: Int) -> Rupees {
  edges.sum(edge => if edge.to == node { edge.carried } else { Rupees(0) })
}

pub spec fn outflow(edges: [Edge], node: Int) -> Rupees {
  edges.sum(edge => if edge.from == node { edge.carried } else { Rupees(0) })
}

pub spec fn surplus(edges: [Edge], node: Int) -> Rupees {
  inflow(edges, node) - outflow(edges, node)
}

// Only what the edges carry has changed, and nothing is gained or lost between source and sink.
pub spec fn is_rerouted(before: [Edge], after: [Edge], source: Int, sink: Int) -> Bool {
  is_same_network(before, after) and every node: Int {
    node == source or node == sink or surplus(after, node) == surplus(before, node)
  }
}

pub spec fn is_same_network(before: [Edge], after: [Edge]) -> Bool {
  after.size == before.size and every at, edge in after {
    edge.from == before[at].from
      and edge.to == before[at].to
      and edge.capacity == before[at].capacity
  }
}

const out_of_reach = -1

pub spec fn is_near(distances: [Int], node: Int) -> Bool {
  0 <= node < distances.size and distances[node] != out_of_reach
}

// Some nodes are near the sink, and the source isn't. Every edge from the others to those is full,
// and every edge the other way is empty, so no more can get to the sink.
pub spec fn is_cut(edges: [Edge], distances: [Int], source: Int, sink: Int) -> Bool {
  is_near(distances, sink) and not is_near(distances, source) and every edge in edges {
    (from, to) = (is_near(distances, edge.from), is_near(distances, edge.to))
    from == to or edge.carried == if to { edge.capacity } else { Rupees(0) }
  }
}

// With millions of edges, a list that had to grow would waste much of a request's memory.
pub fn Network.new(nodes: Int, expected_edges: Int = 0) -> Network {
  claim result.edges.is_empty()

  var edges = List<Edge>()
  edges.reserve_exact(expected_edges)
  Network { edges, leaving: List.filled(nodes, []) }
}

// A node's edges are tried in the order in which they were added.
pub fn Network.connect(edit self, edge: Edge) {
  require 0 <= edge.carried <= edge.capacity
  claim @edges == old @edges + [edge]

  @leaving[edge.from].push(Step { edge: @edges.size, is_back: false, end: edge.to })
  @leaving[edge.to].push(Step { edge: @edges.size, is_back: true, end: edge.from })
  @edges.push(edge)
}

fn Network.room(self, edge: Int, is_back: Bool) -> Rupees {
  Edge { capacity, carried, .. } = @edges[edge]
  if is_back { carried } else { capacity - carried }
}

// Only changes an edge in order to bring more to the sink, and takes the shortest ways first.
// Returns the last distances, which show a proof that no more can get there.
pub fn Network.maximize(edit self, source: Int, sink: Int) -> ProofOnly<List<Int>> {
  claim is_rerouted(old @edges, @edges, source, sink)
  claim is_cut(@edges, result, source, sink)

  loop {
    distances = @distances(source, sink)
    if distances[source] == out_of_reach { return proof_only(distances) }
    @fill_shortest_paths(source, sink, distances)
  }
}

// Counts how many steps with room each node is from the sink, going back as far as the source.
fn Network.distances(self, source: Int, sink: Int) -> List<Int> {
  claim is_near(result, source) or is_cut(@edges, result, source, sink)

  var distances = List.filled(@leaving.size, out_of_reach), waiting = Deque<Int>()
  distances[sink] = 0
  waiting.push_back(sink)
  while waiting.pop_front() is some(node) {
    invariant distances.size == @leaving.size and is_near(distances, sink)
    invariant every distance in distances { distance >= out_of_reach }
    invariant every each in waiting.items() { is_near(distances, each) }
    invariant every each, steps in @leaving {
      not is_near(distances, each)
        or waiting.items().has(each)
        or are_explored(@edges, steps, distances)
    }

    if node == source { break }
    spec (earlier, queued) = (distances, waiting.items())
    for done, step in @leaving[node] {
      invariant every each in 0..distances.size {
        not is_near(earlier, each) or is_near(distances, each)
      }

      invariant every each in 0..distances.size {
        waiting.items().has(each)
          == (queued.has(each) or (is_near(distances, each) and not is_near(earlier, each)))
      }

      invariant are_explored(@edges, @leaving[node][..done], distances)

      neighbor = step.end
      if distances[neighbor] == out_of_reach and @room(step.edge, not step.is_back) > 0 {
        distances[neighbor] = distances[node] + 1
        waiting.push_back(neighbor)
      }
    }
  }

  distances
}

// A path can pass through every node, so this doesn't recurse.
fn Network.fill_shortest_paths(edit self, source: Int, sink: Int, take distances: List<Int>) {
  claim is_rerouted(old @edges, @edges, source, sink)

  var path = List<Step>(), ruled_out = List.filled(@leaving.size, 0)
  loop {
    invariant is_path(@edges, path, source) and goes_down(@edges, path, source, distances)

    node = if path.last() is some(step) { step.end } else { source }
    if node == sink {
      @fill(path, proof_only(source))
      path.clear()
    } else if @leaving[node].get(ruled_out[node]) is some(step) {
      is_onward = distances[step.end] == distances[node] - 1 and @room(step.edge, step.is_back) > 0
      if is_onward { path.push(step) } else { ruled_out[node] += 1 }
    } else {
      distances[node] = out_of_reach  // It's a dead end.
      if path.pop() is none { return }
    }
  }
}

fn Network.fill(edit self, path: [Step], source: ProofOnly<Int>) {
  proved require is_path(@edges, path, source)
  proved require every j in 0..path.size {
    every i in 0..j { path[i].edge != path[j].edge }
  }

  claim is_rerouted(old @edges, @edges, source, node_after(old @edges, path, path.size, source))

  amount =
    path.map(step => @room(step.edge, step.is_back)).min() else panic("the source isn't the sink")
  for done, step in path {
    invariant is_same_network(old @edges, @edges)
    invariant every edge in @edges { 0 <= edge.carried <= edge.capacity }
    invariant every i in done..path.size { @edges[path[i].edge] == (old @edges)[path[i].edge] }
    invariant every node: Int {
      node == source
        or surplus(@edges, node) - surplus(old @edges, node)
          == if node == node_after(old @edges, path, done, source) { amount } else { Rupees(0) }
    }

    @edges[step.edge].carried += if step.is_back { -amount } else { amount }
  }
}
