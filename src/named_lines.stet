// Shares out the lines that name their invoices or advances.
part of matching

fn match_named(lines: [Line], deductions: [Deduction]) -> Tally {
  claim is_for(result, lines, deductions) and are_named(result.matches, lines, deductions)
  claim is_fullest(result.matches, lines, deductions)

  var tally = Tally(lines.map(line => line.tax), deductions.map(deduction => deduction.amount))
  named = named_lines(lines, deductions)
  shares = fullest_shares(named, lines, deductions, first_choice(named, lines, deductions))
  for done, share in shares {
    invariant is_for(tally, lines, deductions) and tally.matches == shares[..done]

    proof next_share_fits(shares, done, lines, deductions)
    tally.support_up_to(share.line, share.deduction, share.amount, :named)
  }

  tally
}

data NamedLine { line: Int, deductions: List<Int>, has_choice: Bool }

// The positions of the deductions that each name allows.
data Index { of_invoice: Map<Text, List<Int>>, of_advance: Map<Text, List<Int>> }

fn file_under(edit index: Map<Text, List<Int>>, names: [Text], position: Int) {
  claim every name: Text {
    every at: Int {
      is_filed(index, name, at)
        == (is_filed(old index, name, at) or (at == position and names.has(name)))
    }
  }

  for name in names { index.get_or_insert(name, []).push(position) }
}

fn Index.new(deductions: [Deduction]) -> Index {
  claim result.covers(deductions)

  var index = Index { of_invoice: Map(), of_advance: Map() }
  for at, deduction in deductions {
    match deduction.source {
      :payment(invoice) | :unpaid(invoice) => file_under(edit index.of_invoice, [invoice], at)
      :advance(reference, used_on) => {
        file_under(edit index.of_advance, [reference], at)
        file_under(edit index.of_invoice, used_on, at)
      }
    }
  }

  index
}

fn Index.find(self, line: Line) -> Set<Int> {
  claim every at: Int {
    result.has(at)
      == (any name in line.invoices { is_filed(@of_invoice, name, at) }
        or any name in line.advances { is_filed(@of_advance, name, at) })
  }

  var found = Set<Int>()
  for invoice in line.invoices { found.extend(@of_invoice.get(invoice) else continue) }
  for advance in line.advances { found.extend(@of_advance.get(advance) else continue) }
  found
}

// Lists what each such line may support, the likeliest first. Lines with less of a choice come
// first, so that the others don't take the only deductions that they could support.
fn named_lines(lines: [Line], deductions: [Deduction]) -> List<NamedLine> {
  claim lists_names(result, lines, deductions)

  index = Index(deductions)
  var named = List<NamedLine>()
  for at, line in lines {
    invariant lists_names(named, lines[..at], deductions)

    if not line.has_names() { continue }
    ranked = line.likeliest_first(index.find(line).keys(), deductions)
    has_choice = line.tax < ranked.sum(each => deductions[each].amount)
    named.push(NamedLine { line: at, deductions: ranked, has_choice })
  }

  named.sort_by(each => (each.has_choice, each.deductions.size))
  named
}

// ## Making room
// Tax flows from the source to a line, to a deduction that it names, and to the sink. The nodes are
// the deductions, then the lines, and then those two.

// Starts from `chosen`, and moves a line to another of its deductions wherever that makes room for
// tax that's left over, through any number of lines. No deduction loses support by it.
fn fullest_shares(
  named: [NamedLine],
  lines: [Line],
  deductions: [Deduction],
  chosen: Tally,
) -> List<Match> {
  proved require lists_names(named, lines, deductions)
  claim is_sharing(result, lines, deductions) and is_fullest(result, lines, deductions)
  claim every share in result { share.amount > 0 and share.basis == :named }

  source = deductions.size + lines.size
  sink = source + 1
  var network = Network(sink + 1)
  supported = connect_lines(edit network, named, lines, deductions, chosen)

  // What's left over goes to tax that has been withheld before it waits for tax that's to come.
  connect_deductions(edit network, deductions, supported, sink, is_unpaid: false)
  _ = network.maximize(source, sink)
  connect_deductions(edit network, deductions, supported, sink, is_unpaid: true)
  prove models(network.edges, lines, deductions)
  distances = network.maximize(source, sink)

  proof cut_shows_fullest(network.edges, distances, lines, deductions)
  shares_in(network.edges, deductions.size, source)
}

// Returns how much the lines bring to each deduction.
fn connect_lines(
  edit network: Network,
  named: [NamedLine],
  lines: [Line],
  deductions: [Deduction],
  chosen: Tally,
) -> List<Rupees> {
  proved require network.edges.is_empty() and lists_names(named, lines, deductions)
  claim models(network.edges, lines, deductions)
  claim has_lines(network.edges, named, lines, deductions)
  claim brings(network.edges, result, deductions) and is_level(network.edges, lines, deductions)

  source = deductions.size + lines.size
  amounts = Map.of(chosen.matches, each => ((each.line, each.deduction), each.amount))
  var supported = List.filled(deductions.size, Rupees(0))
  for done, each in named {
    invariant has_lines(network.edges, named[..done], lines, deductions)
    invariant brings(network.edges, supported, deductions)
      and is_level(network.edges, lines, deductions)

    (node, capacity) = (deductions.size + each.line, lines[each.line].tax)
    var spent = Rupees(0)
    spec before = network.edges
    for linked, deduction in each.deductions {
      invariant has_linked(before, network.edges, node, each.deductions[..linked], capacity)
      invariant brings(network.edges, supported, deductions)
      invariant every at in 0..lines.size {
        surplus(network.edges, deductions.size + at)
          == if at == each.line { -spent } else { Rupees(0) }
      }

      carried = amounts.get((each.line, deduction)) else 0
      network.connect(Edge { from: node, to: deduction, capacity, carried })
      spent += carried
      supported[deduction] += carried
    }

    network.connect(Edge { from: source, to: node, capacity, carried: spent })
  }

  supported
}

fn connect_deductions(
  edit network: Network,
  deductions: [Deduction],
  supported: [Rupees],
  sink: Int,
  is_unpaid: Bool,
) {
  spec before = old network.edges
  proved require sink >= deductions.size and supported.size == deductions.size
  claim has_connected(before, network.edges, deductions, supported, sink, is_unpaid)

  for at, deduction in deductions {
    invariant has_connected(before, network.edges, deductions[..at], supported, sink, is_unpaid)

    if (deduction.source is :unpaid(_)) == is_unpaid {
      network.connect(Edge {
        from: at,
        to: sink,
        capacity: deduction.amount,
        carried: supported[at],
      })
    }
  }
}

// The lines' nodes run from `first_line` up to the source.
fn shares_in(edges: [Edge], first_line: Size, source: Int) -> List<Match> {
  claim result == shares_of(edges, first_line, source)

  edges.filter(edge => first_line <= edge.from < source and edge.carried > 0).map(edge => Match {
    line: edge.from - first_line,
    deduction: edge.to,
    amount: edge.carried,
    basis: :named,
  })
}
