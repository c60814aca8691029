// Why the flow keeps each advance's tax, and wastes none of it.
part of splits

spec fn are_within(splits: [Split], advances: Int, taxes: [Rupees]) -> Bool {
  every split in splits {
    split.use.advance < advances and split.use.invoice < taxes.size
  }
}

// The first edges lead from each split's advance to its invoice, and carry its tax.
spec fn carries(edges: [Edge], splits: [Split], invoices: Int) -> Bool {
  edges.size >= splits.size and every at, split in splits {
    edges[at].from == invoices + split.use.advance
      and edges[at].to == split.use.invoice
      and edges[at].capacity == split.use.amount
      and edges[at].carried == split.withheld
  }
}

// The edge can bring an invoice's excess from the source, or take what it lacks to the sink.
spec fn is_end(edge: Edge, invoice: Int, excess: Rupees, source: Int) -> Bool {
  edge.carried == 0
    and if excess > 0 {
      edge.from == source and edge.to == invoice and edge.capacity == excess
    } else {
      edge.from == invoice and edge.to == source + 1 and edge.capacity == -excess
    }
}

spec fn network_of(edges: [Edge], splits: [Split], taxes: [Rupees], source: Int) -> Bool {
  edges.size == splits.size + taxes.size
    and carries(edges, splits, taxes.size)
    and every at, tax in taxes {
      is_end(edges[splits.size + at], at, tax_for(splits, at) - tax, source)
    }
}

// After the splits' edges, each invoice has one from the source or one to the sink.
spec fn has_ends(edges: [Edge], first: Size, invoices: Size, source: Int) -> Bool {
  edges.size == first + invoices and every at in 0..invoices {
    edge = edges[first + at]
    (edge.from == source and edge.to == at) or (edge.from == at and edge.to == source + 1)
  }
}

proof fn surplus_of_ends(ends: [Edge], source: Int, node: Int) {
  require has_ends(ends, 0, ends.size, source) and 0 <= node < source and ends.size <= source
  claim surplus(ends, node)
    == if ends.get(node) is some(end) {
      if end.from == source { end.carried } else { -end.carried }
    } else {
      Rupees(0)
    }

  if ends.size > 0 { surplus_of_ends(ends[..ends.size - 1], source, node) }
}

proof fn surplus_at(edges: [Edge], splits: [Split], advances: Size, taxes: [Rupees], node: Int) {
  spec source = taxes.size + advances

  require carries(edges, splits, taxes.size) and are_within(splits, advances, taxes)
  require has_ends(edges, splits.size, taxes.size, source) and 0 <= node < source

  claim surplus(edges, node)
    == if node < taxes.size {
      spec end = edges[splits.size + node]
      tax_for(splits, node) + if end.from == source { end.carried } else { -end.carried }
    } else {
      -tax_from(splits, node - taxes.size)
    }

  surplus_of_ends(edges[splits.size..], source, node)
}

proof fn flow_passes_excess(
  before: [Edge],
  after: [Edge],
  distances: [Int],
  splits: [Split],
  passed: [Split],
  advances: Size,
  taxes: [Rupees],
) {
  spec source = taxes.size + advances

  require are_within(splits, advances, taxes) and network_of(before, splits, taxes, source)
  require is_rerouted(before, after, source, source + 1)
  require is_cut(after, distances, source, source + 1)
  require every edge in after { 0 <= edge.carried <= edge.capacity }
  require passed.size == splits.size and every at, split in passed {
    split.use == splits[at].use and split.withheld == after[at].carried
  }

  claim every at in 0..advances { tax_from(passed, at) == tax_from(splits, at) }
  claim wastes_nothing(passed, taxes)

  prove carries(after, passed, taxes.size) and are_within(passed, advances, taxes)
  prove has_ends(before, splits.size, taxes.size, source)
  prove every at in 0..advances { tax_from(passed, at) == tax_from(splits, at) } by {
    surplus_at(before, splits, advances, taxes, taxes.size + at)
    surplus_at(after, passed, advances, taxes, taxes.size + at)
  }

  // An invoice that still has too much can't reach the sink, and one that has too little can.
  prove every at, tax in taxes {
    if is_near(distances, at) { tax_for(passed, at) <= tax } else { tax_for(passed, at) >= tax }
  }
}
