// Splits each use of a customer's advances into cash and tax.
//
// They're always split afresh, so a mistake that has been corrected leaves no trace in them.
part proofs/splits

import ./flow { Edge, Network, inflow, is_cut, is_near, is_rerouted, outflow, surplus }
import ./settlement { Prepaid }
import ./values { Amount, Rupees }

// An amount of an advance that's set against an invoice. `advance` and `invoice` are positions.
pub data Use { advance: Size, invoice: Size, amount: Amount }

// The rest of the use's amount is cash.
pub data Split { use: Use, withheld: Rupees }

// `taxes` has each invoice's tax, and `uses` the earliest first.
pub fn split(advances: [Prepaid], taxes: [Rupees], uses: [Use]) -> List<Split> {
  require uses.all(use => use.advance < advances.size and use.invoice < taxes.size)

  // Each use has its split, and no advance gives more cash or tax than it has.
  claim result.map(split => split.use) == uses
  claim every split in result { 0 <= split.withheld <= split.use.amount }
  claim every at, whole in advances {
    tax_from(result, at) <= whole.withheld
      and amount_from(result, at) - tax_from(result, at) <= whole.cash
  }

  // No invoice is left to expect tax that an advance of its own has wasted on another invoice.
  claim wastes_nothing(result, taxes)

  pass_on_excess(draw_in_order(advances, taxes, uses), advances.size, taxes)
}

fn draw_in_order(advances: [Prepaid], taxes: [Rupees], uses: [Use]) -> List<Split> {
  claim result.map(split => split.use) == uses
  claim every split in result { 0 <= split.withheld <= split.use.amount }
  claim every at, whole in advances {
    tax_from(result, at) <= whole.withheld
      and amount_from(result, at) - tax_from(result, at) <= whole.cash
  }

  var splits = List<Split>(), unused = copy advances, held = List.filled(taxes.size, Rupees(0))
  for use in uses {
    invariant unused.size == advances.size and every at, whole in advances {
      tax_from(splits, at) + unused[at].withheld == whole.withheld
        and amount_from(splits, at) - tax_from(splits, at) + unused[at].cash == whole.cash
    }

    edit left = unused[use.advance]
    drawn = left.draw(use.amount, max(taxes[use.invoice] - held[use.invoice], Rupees(0)))
      else panic("an advance's uses come to no more than it holds")
    left.cash -= drawn.cash
    left.withheld -= drawn.withheld
    held[use.invoice] += drawn.withheld
    splits.push(Split { use, withheld: drawn.withheld })
  }

  splits
}

// Once an advance's cash has run out, an invoice can be left with more tax than it's due. It swaps
// that for the cash of invoices that are still due some, through any number of shared advances.
fn pass_on_excess(splits: [Split], advances: Size, taxes: [Rupees]) -> List<Split> {
  proved require are_within(splits, advances, taxes)
  claim result.map(split => split.use) == splits.map(split => split.use)
  claim every split in result { 0 <= split.withheld <= split.use.amount }
  claim every at in 0..advances {
    tax_from(result, at) == tax_from(splits, at)
      and amount_from(result, at) == amount_from(splits, at)
  }

  claim wastes_nothing(result, taxes)

  source = taxes.size + advances
  var network = connect(splits, taxes, source)
  spec before = network.edges
  distances = network.maximize(source, source + 1)
  passed = List.filled_by(splits.size, at => Split {
    use: splits[at].use,
    withheld: network.edges[at].carried,
  })

  proof flow_passes_excess(before, network.edges, distances, splits, passed, advances, taxes)
  passed
}

// The excess flows from the source to its invoice, back to an advance, and on to an invoice with
// room, which takes it to the sink. The nodes are the invoices, the advances, and those two.
fn connect(splits: [Split], taxes: [Rupees], source: Int) -> Network {
  claim network_of(result.edges, splits, taxes, source)

  var network = Network(source + 2), held = List.filled(taxes.size, Rupees(0))
  for done, Split { use, withheld } in splits {
    invariant network.edges.size == done and carries(network.edges, splits[..done], taxes.size)
    invariant held.size == taxes.size
      and every at, tax in held { tax == tax_for(splits[..done], at) }

    from = taxes.size + use.advance
    network.connect(Edge { from, to: use.invoice, capacity: use.amount, carried: withheld })
    held[use.invoice] += withheld
  }

  for invoice, tax in taxes {
    invariant network.edges.size == splits.size + invoice
      and carries(network.edges, splits, taxes.size)
    invariant every at in 0..invoice {
      is_end(network.edges[splits.size + at], at, held[at] - taxes[at], source)
    }

    excess = held[invoice] - tax
    (from, to) = if excess > 0 { (source, invoice) } else { (invoice, source + 1) }
    network.connect(Edge { from, to, capacity: excess.abs(), carried: 0 })
  }

  network
}

// ## What the claims mean

spec fn amount_from(splits: [Split], advance: Int) -> Rupees {
  splits.sum(split => if split.use.advance == advance { split.use.amount } else { Rupees(0) })
}

spec fn tax_from(splits: [Split], advance: Int) -> Rupees {
  splits.sum(split => if split.use.advance == advance { split.withheld } else { Rupees(0) })
}

spec fn tax_for(splits: [Split], invoice: Int) -> Rupees {
  splits.sum(split => if split.use.invoice == invoice { split.withheld } else { Rupees(0) })
}

// How much more tax the split's invoice holds than it's due.
spec fn excess_at(split: Split, splits: [Split], taxes: [Rupees]) -> Rupees {
  tax_for(splits, split.use.invoice) - (taxes.get(split.use.invoice) else 0)
}

// No advance gives tax to an invoice that has too much, and cash to one that has too little.
spec fn wastes_nothing(splits: [Split], taxes: [Rupees]) -> Bool {
  every giver in splits {
    every taker in splits {
      not (giver.use.advance == taker.use.advance
        and giver.withheld > 0
        and excess_at(giver, splits, taxes) > 0
        and taker.withheld < taker.use.amount
        and excess_at(taker, splits, taxes) < 0)
    }
  }
}
