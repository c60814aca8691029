// Shares out the lines that name their invoices or advances.
part of matching

fn match_named(lines: [Line], deductions: [Deduction]) -> Tally {
  claim is_for(result, lines, deductions) and are_named(result.matches, lines, deductions)

  var tally = Tally(lines.map(line => line.tax), deductions.map(deduction => deduction.amount))
  named = named_lines(lines, deductions)
  for share in fullest_shares(named, deductions, first_choice(named, tally)) {
    invariant is_for(tally, lines, deductions) and are_named(tally.matches, lines, deductions)

    tally.support_up_to(share.line, share.deduction, share.amount, :named)
  }

  tally
}

data NamedLine { line: Int, deductions: List<Int>, has_choice: Bool }

// The positions of the deductions that each name allows.
data Index { of_invoice: Map<Text, List<Int>>, of_advance: Map<Text, List<Int>> }

fn file_under(edit index: Map<Text, List<Int>>, names: [Text], position: Int) {
  claim every name: Text {
    every at: Int {
      is_filed(index, name, at)
        == (is_filed(old index, name, at) or (at == position and names.has(name)))
    }
  }

  for name in names { index.get_or_insert(name, []).push(position) }
}

fn Index.new(deductions: [Deduction]) -> Index {
  claim result.covers(deductions)

  var index = Index { of_invoice: Map(), of_advance: Map() }
  for at, deduction in deductions {
    match deduction.source {
      :payment(invoice) | :unpaid(invoice) => file_under(edit index.of_invoice, [invoice], at)
      :advance(reference, used_on) => {
        file_under(edit index.of_advance, [reference], at)
        file_under(edit index.of_invoice, used_on, at)
      }
    }
  }

  index
}

fn Index.find(self, line: Line) -> Set<Int> {
  claim every at: Int {
    result.has(at)
      == (any name in line.invoices { is_filed(@of_invoice, name, at) }
        or any name in line.advances { is_filed(@of_advance, name, at) })
  }

  var found = Set<Int>()
  for invoice in line.invoices { found.extend(@of_invoice.get(invoice) else continue) }
  for advance in line.advances { found.extend(@of_advance.get(advance) else continue) }
  found
}

// Lists what each such line may support, the likeliest first. Lines with less of a choice come
// first, so that the others don't take the only deductions that they could support.
fn named_lines(lines: [Line], deductions: [Deduction]) -> List<NamedLine> {
  claim lists_names(result, lines, deductions)

  index = Index(deductions)
  var named = List<NamedLine>()
  for at, line in lines {
    invariant lists_names(named, lines[..at], deductions)

    if not line.has_names() { continue }
    ranked = index.find(line).keys().sorted_by(each => (line.rank(deductions[each]), each))
    has_choice = line.tax < ranked.sum(each => deductions[each].amount)
    named.push(NamedLine { line: at, deductions: ranked, has_choice })
  }

  named.sort_by(each => (each.has_choice, each.deductions.size))
  named
}

// Each line in turn takes the likeliest of what's left. It may take what a later line needed.
fn first_choice(named: [NamedLine], take tally: Tally) -> Tally {
  for each in named {
    support_lump(edit tally, each.line, each.deductions, :named)
    support_in_order(edit tally, each.line, each.deductions, :named)
  }

  tally
}

data Share { line: Int, deduction: Int, amount: Rupees }

// Starts from `chosen`, and moves a line to another of its deductions wherever that makes room for
// tax that's left over, through any number of lines. No deduction loses support by it.
fn fullest_shares(named: [NamedLine], deductions: [Deduction], chosen: Tally) -> List<Share> {
  claim every share in result {
    any each in named {
      each.line == share.line and each.deductions.has(share.deduction)
    }
  }

  // Tax flows from the source to a line, to a deduction that it names, and to the sink. The nodes
  // are the deductions, then the named lines, and then those two.
  source = deductions.size + named.size
  sink = source + 1
  var network = Network(sink + 1), links = List<(Int, Int, Int)>()
  amounts = Map.of(chosen.matches, each => ((each.line, each.deduction), each.amount))
  for at, each in named {
    (node, tax) = (deductions.size + at, chosen.reported[each.line])
    network.connect(Edge {
      from: source,
      to: node,
      capacity: chosen.unmatched[each.line],
      carried: 0,
    })

    for deduction in each.deductions {
      carried = amounts.get((each.line, deduction)) else 0
      links.push((each.line, deduction, network.edges.size))
      network.connect(Edge { from: node, to: deduction, capacity: tax, carried })
    }
  }

  // What's left over goes to tax that has been withheld before it waits for tax that's to come.
  for is_unpaid in [false, true] {
    for at, deduction in deductions {
      if (deduction.source is :unpaid(_)) == is_unpaid {
        network.connect(Edge { from: at, to: sink, capacity: chosen.unsupported[at], carried: 0 })
      }
    }

    _ = network.maximize(source, sink)
  }

  links.map(((line, deduction, edge)) => Share {
    line,
    deduction,
    amount: network.edges[edge].carried,
  })
}

// An advance that's only reached through an invoice comes last, since it may have its own line.
fn Line.rank(self, deduction: Deduction) -> Int {
  match deduction.source {
    :advance(reference, _) if not @advances.has(reference) => 3
    :unpaid(_) => 2
    :payment(_) | :advance(_, _) => if deduction.timing(@quarter) == :on_time { 0 } else { 1 }
  }
}
