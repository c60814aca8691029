// Shares out the lines that name their invoices or advances.
part of matching

fn match_named(lines: [Line], deductions: [Deduction]) -> Tally {
  claim is_for(result, lines, deductions) and are_named(result.matches, lines, deductions)
  claim is_sharing(result.matches, lines, deductions)
  claim is_fullest(result.matches, lines, deductions)

  var tally = Tally(lines.map(line => line.tax), deductions.map(deduction => deduction.amount))
  portions = portions_of(deductions)
  named = named_lines(lines, portions, deductions)
  chosen = first_choice(named, lines, portions, deductions)
  shares = fullest_shares(named, lines, portions, deductions, chosen)
  for done, share in shares {
    invariant is_for(tally, lines, deductions) and tally.matches == shares[..done]

    proof next_share_fits(shares, done, lines, deductions)
    tally.support_up_to(share.line, share.deduction, share.amount, :named, share.part)
  }

  tally
}

// ## What names reach

type Naming = by_invoice | by_advance

// What one name reaches: all of a deduction, or one invoice's part of an advance.
data Portion { name: Text, naming: Naming, deduction: Int, part: Int?, amount: Amount }

// A deduction's portions are listed together, with any parts before the whole.
fn portions_of(deductions: [Deduction]) -> List<Portion> {
  claim lists_portions(result, deductions)

  var portions = List<Portion>()
  for at, Deduction { source, amount, .. } in deductions {
    invariant lists_portions(portions, deductions[..at])

    match source {
      :invoice(name) =>
        portions.push(Portion { name, naming: :by_invoice, deduction: at, part: none, amount })
      :advance(name, parts) => {
        for part, Part { invoice, tax, .. } in parts {
          portions.push(Portion {
            name: invoice,
            naming: :by_invoice,
            deduction: at,
            part,
            amount: tax,
          })
        }

        portions.push(Portion { name, naming: :by_advance, deduction: at, part: none, amount })
      }
    }
  }

  portions
}

// The positions of the portions that each name reaches.
data Index { of_invoice: Map<Text, List<Int>>, of_advance: Map<Text, List<Int>> }

fn Index.new(portions: [Portion]) -> Index {
  claim result.covers(portions)

  var index = Index { of_invoice: Map(), of_advance: Map() }
  for at, portion in portions {
    invariant index.covers(portions[..at])

    match portion.naming {
      :by_invoice => index.of_invoice.get_or_insert(portion.name, []).push(at)
      :by_advance => index.of_advance.get_or_insert(portion.name, []).push(at)
    }
  }

  index
}

fn Index.find(self, line: Line) -> Set<Int> {
  claim every at: Int {
    result.has(at)
      == (any name in line.invoices { is_filed(@of_invoice, name, at) }
        or any name in line.advances { is_filed(@of_advance, name, at) })
  }

  var found = Set<Int>()
  for invoice in line.invoices { found.extend(@of_invoice.get(invoice) else continue) }
  for advance in line.advances { found.extend(@of_advance.get(advance) else continue) }
  found
}

// `choices` counts the deductions that the portions belong to.
data NamedLine { line: Int, portions: List<Int>, has_choice: Bool, choices: Int }

// Lists what each such line may support, in its filling order. Lines with less of a choice come
// first, so that the others don't take the only deductions that they could support.
fn named_lines(lines: [Line], portions: [Portion], deductions: [Deduction]) -> List<NamedLine> {
  claim lists_names(result, lines, portions)

  (index, room) = (Index(portions), Room(portions, deductions))
  var named = List<NamedLine>()
  for at, line in lines {
    invariant lists_names(named, lines[..at], portions)

    if not line.has_names() { continue }
    in_order = line.filling_order(index.find(line).keys(), portions, deductions)
    groups = group_by_deduction(in_order, portions)
    has_choice = line.tax < groups.sum(group => room.reached_by(group, portions))
    named.push(NamedLine { line: at, portions: in_order, has_choice, choices: groups.size })
  }

  named.sort_by(each => (each.has_choice, each.choices))
  named
}

// ## Making room
// Tax flows from the source to a line, to a portion that it names, to that portion's deduction, and
// to the sink. The nodes are the portions, the lines, the source, the sink, and the deductions.

// Starts from `chosen`, and moves a line to another of its deductions wherever that makes room for
// tax that's left over, through any number of lines. No deduction loses support by it.
fn fullest_shares(
  named: [NamedLine],
  lines: [Line],
  portions: [Portion],
  deductions: [Deduction],
  chosen: [Choice],
) -> List<Match> {
  proved require lists_portions(portions, deductions) and lists_names(named, lines, portions)
  claim is_sharing(result, lines, deductions) and is_fullest(result, lines, deductions)
  claim every share in result { share.amount > 0 and share.basis == :named }

  source = portions.size + lines.size
  sink = source + 1
  nodes = sink + 1 + deductions.size
  var network = Network(nodes, expected_edges: nodes + named.sum(each => each.portions.size))
  by_portion = connect_lines(edit network, named, lines, portions, chosen)
  prove every at in 0..deductions.size { surplus(network.edges, sink + 1 + at) == 0 }
  supported = connect_portions(edit network, portions, by_portion, sink, deductions.size)
  prove models(network.edges, lines, portions, deductions)
  prove every at, tax in supported { surplus(network.edges, sink + 1 + at) == tax }

  // What's left over goes to tax that has been withheld before it waits for tax that's to come.
  connect_deductions(edit network, deductions, supported, sink, is_to_come: false)
  _ = network.maximize(source, sink)
  prove models(network.edges, lines, portions, deductions)

  connect_deductions(edit network, deductions, supported, sink, is_to_come: true)
  prove models(network.edges, lines, portions, deductions)
  prove every at in 0..deductions.size { joins(network.edges, sink + 1 + at, sink) }
  distances = network.maximize(source, sink)

  proof cut_shows_fullest(network.edges, distances, lines, portions, deductions)
  shares_in(network.edges, portions, source)
}

// Returns how much the lines bring to each portion.
fn connect_lines(
  edit network: Network,
  named: [NamedLine],
  lines: [Line],
  portions: [Portion],
  chosen: [Choice],
) -> List<Rupees> {
  proved require network.edges.is_empty() and lists_names(named, lines, portions)
  claim has_lines(network.edges, named, lines, portions)
  claim brings(network.edges, result, portions) and is_level(network.edges, lines, portions)

  source = portions.size + lines.size
  amounts = Map.of(chosen, each => ((each.line, each.portion), each.amount))
  var supported = List.filled(portions.size, Rupees(0))
  for done, each in named {
    invariant has_lines(network.edges, named[..done], lines, portions)
    invariant brings(network.edges, supported, portions)
      and is_level(network.edges, lines, portions)

    (node, capacity) = (portions.size + each.line, lines[each.line].tax)
    var spent = Rupees(0)
    spec before = network.edges
    for linked, portion in each.portions {
      invariant has_linked(before, network.edges, node, each.portions[..linked], capacity)
      invariant brings(network.edges, supported, portions)
      invariant every at in 0..lines.size {
        surplus(network.edges, portions.size + at)
          == if at == each.line { -spent } else { Rupees(0) }
      }

      carried = amounts.get((each.line, portion)) else 0
      network.connect(Edge { from: node, to: portion, capacity, carried })
      spent += carried
      supported[portion] += carried
    }

    network.connect(Edge { from: source, to: node, capacity, carried: spent })
  }

  supported
}

// Returns how much the portions bring to each deduction.
fn connect_portions(
  edit network: Network,
  portions: [Portion],
  brought: [Rupees],
  sink: Int,
  deductions: Size,
) -> List<Rupees> {
  spec before = old network.edges
  proved require sink >= portions.size and brought.size == portions.size
  claim result.size == deductions
  claim has_gathered(before, network.edges, portions, brought, result, sink)

  var supported = List.filled(deductions, Rupees(0))
  for at, Portion { deduction, amount, .. } in portions {
    invariant has_gathered(before, network.edges, portions[..at], brought, supported, sink)

    network.connect(Edge {
      from: at,
      to: sink + 1 + deduction,
      capacity: amount,
      carried: brought[at],
    })

    supported[deduction] += brought[at]
  }

  supported
}

fn connect_deductions(
  edit network: Network,
  deductions: [Deduction],
  supported: [Rupees],
  sink: Int,
  is_to_come: Bool,
) {
  spec before = old network.edges
  proved require sink >= 0 and supported.size == deductions.size
  claim has_connected(before, network.edges, deductions, supported, sink, is_to_come)

  for at, deduction in deductions {
    invariant has_connected(before, network.edges, deductions[..at], supported, sink, is_to_come)

    if deduction.is_to_come() == is_to_come {
      network.connect(Edge {
        from: sink + 1 + at,
        to: sink,
        capacity: deduction.amount,
        carried: supported[at],
      })
    }
  }
}

fn shares_in(edges: [Edge], portions: [Portion], source: Int) -> List<Match> {
  claim result == shares_of(edges, portions, source)

  edges.filter(edge => portions.size <= edge.from < source and edge.carried > 0).map(edge => Match {
    line: edge.from - portions.size,
    deduction: portions[edge.to].deduction,
    amount: edge.carried,
    basis: :named,
    part: portions[edge.to].part,
  })
}
