// Finds the most that can flow through a network, by Dinic's algorithm. The graph library's
// max_flow won't do, since it can't start from a given flow, and stops at 2^32 paise an edge.
import ./values { Rupees }

data Edge { to: Int, room: Rupees }

// Edges come in pairs, so `edge ^ 1` is the way back. Its room is what the edge carries.
pub type Network { edges: List<Edge>, leaving: List<List<Int>> }

pub fn Network.new(nodes: Int) -> Network { Network { edges: [], leaving: List.filled(nodes, []) } }

// Returns the new edge's number. A node's edges are tried in the order in which they were added.
pub fn Network.connect(
  edit self,
  from: Int,
  to: Int,
  capacity: Rupees,
  carried: Rupees = 0,
) -> Int {
  edge = @edges.size
  @edges.push(Edge { to, room: capacity - carried })
  @edges.push(Edge { to: from, room: carried })
  @leaving[from].push(edge)
  @leaving[to].push(edge ^ 1)
  edge
}

pub fn Network.carried(self, edge: Int) -> Rupees { @edges[edge ^ 1].room }

// Only changes an edge in order to bring more to the sink, and takes the shortest ways first.
pub fn Network.maximize(edit self, source: Int, sink: Int) {
  while @distances(source, sink) is some(distances) {
    @fill_shortest_paths(source, sink, distances)
  }
}

const out_of_reach = -1

// Counts how many edges with room each node is from the sink, going back as far as the source.
// Returns none if no more can get from there to the sink.
fn Network.distances(self, source: Int, sink: Int) -> List<Int>? {
  var distances = List.filled(@leaving.size, out_of_reach), waiting = Deque<Int>()
  distances[sink] = 0
  waiting.push_back(sink)
  while waiting.pop_front() is some(node) {
    if node == source { return distances }
    for edge in @leaving[node] {
      neighbor = @edges[edge].to
      if distances[neighbor] == out_of_reach and @edges[edge ^ 1].room > 0 {
        distances[neighbor] = distances[node] + 1
        waiting.push_back(neighbor)
      }
    }
  }

  none
}

// A path can pass through every node, so this doesn't recurse.
fn Network.fill_shortest_paths(edit self, source: Int, sink: Int, take distances: List<Int>) {
  var path = List<Int>(), ruled_out = List.filled(@leaving.size, 0)
  loop {
    node = if path.last() is some(edge) { @edges[edge].to } else { source }
    if node == sink {
      @fill(path)
      path.clear()
    } else if @leaving[node].get(ruled_out[node]) is some(edge) {
      Edge { to, room } = @edges[edge]
      is_onward = room > 0 and distances[to] == distances[node] - 1
      if is_onward { path.push(edge) } else { ruled_out[node] += 1 }
    } else {
      distances[node] = out_of_reach  // It's a dead end.
      if path.pop() is none { return }
    }
  }
}

fn Network.fill(edit self, path: [Int]) {
  amount = path.map(edge => @edges[edge].room).min() else panic("the source isn't the sink")
  for edge in path {
    @edges[edge].room -= amount
    @edges[edge ^ 1].room += amount
  }
}
