// Terms that only the proofs of the flow use.
part of flow

spec fn start_of(edges: [Edge], step: Step) -> Int {
  edge = edges.get(step.edge) else return -1
  if step.is_back { edge.to } else { edge.from }
}

spec fn end_of(edges: [Edge], step: Step) -> Int {
  edge = edges.get(step.edge) else return -1
  if step.is_back { edge.from } else { edge.to }
}

// Each node lists all of the steps that start at it, and no others.
spec fn lists_steps(leaving: [List<Step>], edges: [Edge]) -> Bool {
  every node, steps in leaving {
    every step in steps {
      start_of(edges, step) == node and end_of(edges, step) == step.end
    }
  }
    and every at, edge in edges {
      0 <= edge.from < leaving.size
        and 0 <= edge.to < leaving.size
        and any step in leaving[edge.from] { step.edge == at and not step.is_back }
        and any step in leaving[edge.to] { step.edge == at and step.is_back }
    }
}

// Each of these steps leads to a node that's near the sink, unless there's no room to come back.
spec fn are_explored(edges: [Edge], steps: [Step], distances: [Int]) -> Bool {
  every step in steps {
    is_near(distances, end_of(edges, step))
      or (edges.get(step.edge) is some(edge)
        and edge.carried == if step.is_back { edge.capacity } else { Rupees(0) })
  }
}

spec fn node_after(edges: [Edge], path: [Step], steps: Int, source: Int) -> Int {
  if 0 < steps <= path.size { end_of(edges, path[steps - 1]) } else { source }
}

// Each step starts where the one before it ended.
spec fn is_path(edges: [Edge], path: [Step], source: Int) -> Bool {
  every at, step in path {
    0 <= step.edge < edges.size
      and step.end == end_of(edges, step)
      and start_of(edges, step) == node_after(edges, path, at, source)
  }
}

// Each step ends one nearer to the sink, so the path can't use an edge twice.
spec fn goes_down(edges: [Edge], path: [Step], source: Int, distances: [Int]) -> Bool {
  every at, step in path {
    distances.get(source) is some(first)
      and distances.get(start_of(edges, step)) is some(before)
      and before == first - at
      and distances.get(end_of(edges, step)) is some(after)
      and after == first - at - 1
  }
}
