// Why the flow keeps each advance's tax, and wastes none of it.
part of splits

spec fn are_within(parts: [Part], advances: Int, taxes: [Rupees]) -> Bool {
  every part in parts {
    part.use.advance < advances and part.use.invoice < taxes.size
  }
}

// The first edges lead from each part's advance to its invoice, and carry its tax.
spec fn carries(edges: [Edge], parts: [Part], invoices: Int) -> Bool {
  edges.size >= parts.size and every at, part in parts {
    edges[at].from == invoices + part.use.advance
      and edges[at].to == part.use.invoice
      and edges[at].capacity == part.use.amount
      and edges[at].carried == part.withheld
  }
}

// The edge can bring an invoice's excess from the source, or take what it lacks to the sink.
spec fn is_end(edge: Edge, invoice: Int, excess: Rupees, source: Int) -> Bool {
  edge.carried == 0
    and if excess > 0 {
      edge.from == source and edge.to == invoice and edge.capacity == excess
    } else {
      edge.from == invoice and edge.to == source + 1 and edge.capacity == -excess
    }
}

spec fn network_of(edges: [Edge], parts: [Part], taxes: [Rupees], source: Int) -> Bool {
  edges.size == parts.size + taxes.size
    and carries(edges, parts, taxes.size)
    and every at, tax in taxes {
      is_end(edges[parts.size + at], at, tax_for(parts, at) - tax, source)
    }
}

// After the parts' edges, each invoice has one from the source or one to the sink.
spec fn has_ends(edges: [Edge], first: Size, invoices: Size, source: Int) -> Bool {
  edges.size == first + invoices and every at in 0..invoices {
    edge = edges[first + at]
    (edge.from == source and edge.to == at) or (edge.from == at and edge.to == source + 1)
  }
}

proof fn surplus_of_ends(ends: [Edge], source: Int, node: Int) {
  require has_ends(ends, 0, ends.size, source) and 0 <= node < source and ends.size <= source
  claim surplus(ends, node)
    == if ends.get(node) is some(end) {
      if end.from == source { end.carried } else { -end.carried }
    } else {
      Rupees(0)
    }

  if ends.size > 0 { surplus_of_ends(ends[..ends.size - 1], source, node) }
}

proof fn surplus_at(edges: [Edge], parts: [Part], advances: Size, taxes: [Rupees], node: Int) {
  spec source = taxes.size + advances

  require carries(edges, parts, taxes.size) and are_within(parts, advances, taxes)
  require has_ends(edges, parts.size, taxes.size, source) and 0 <= node < source

  claim surplus(edges, node)
    == if node < taxes.size {
      spec end = edges[parts.size + node]
      tax_for(parts, node) + if end.from == source { end.carried } else { -end.carried }
    } else {
      -tax_from(parts, node - taxes.size)
    }

  surplus_of_ends(edges[parts.size..], source, node)
}

proof fn flow_passes_excess(
  before: [Edge],
  after: [Edge],
  distances: [Int],
  parts: [Part],
  passed: [Part],
  advances: Size,
  taxes: [Rupees],
) {
  spec source = taxes.size + advances

  require are_within(parts, advances, taxes) and network_of(before, parts, taxes, source)
  require is_rerouted(before, after, source, source + 1)
  require is_cut(after, distances, source, source + 1)
  require every edge in after { 0 <= edge.carried <= edge.capacity }
  require passed.size == parts.size and every at, part in passed {
    part.use == parts[at].use and part.withheld == after[at].carried
  }

  claim every at in 0..advances { tax_from(passed, at) == tax_from(parts, at) }
  claim wastes_nothing(passed, taxes)

  prove carries(after, passed, taxes.size) and are_within(passed, advances, taxes)
  prove has_ends(before, parts.size, taxes.size, source)
  prove every at in 0..advances { tax_from(passed, at) == tax_from(parts, at) } by {
    surplus_at(before, parts, advances, taxes, taxes.size + at)
    surplus_at(after, passed, advances, taxes, taxes.size + at)
  }

  // An invoice that still has too much can't reach the sink, and one that has too little can.
  prove every at, tax in taxes {
    if is_near(distances, at) { tax_for(passed, at) <= tax } else { tax_for(passed, at) >= tax }
  }
}
