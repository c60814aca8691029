// What each line with names takes, before any is moved to make room.
part of matching

// One line after another takes the likeliest of what's left. It may take what a later line needed.
// The tally is of the portions, and not of the deductions.
fn first_choice(
  named: [NamedLine],
  lines: [Line],
  portions: [Portion],
  deductions: [Deduction],
) -> Tally {
  var tally = Tally(lines.map(line => line.tax), portions.map(portion => portion.amount))
  var unsupported = deductions.map(deduction => Rupees(deduction.amount))
  var taken_whole = List<Taken>()
  for each in named {
    line = lines[each.line]
    groups = each.portions.chunks_by(at => portions[at].deduction)
    var offers = List<Offer>()
    for place, group in groups {
      at = portions[group[0]].deduction
      amount = min(unsupported[at], group.sum(portion => tally.unsupported[portion]))
      if amount > 0 { offers.push(line.offer(place, at, deductions[at], amount)) }
    }

    var left = Rupees(line.tax)
    for offer in choose(offers, line.tax) {
      if left == 0 { break }
      taken = Taken {
        line: each.line,
        portions: groups[offer.place],
        amount: min(left, offer.amount),
      }

      left -= taken.amount
      unsupported[offer.deduction] -= taken.amount
      if offer.rank == :through_invoice {
        taken.spread(edit tally)
      } else {
        taken_whole.push(taken)
      }
    }
  }

  // A line that names an advance and its invoices gets only the parts that other lines didn't need.
  for taken in taken_whole.sorted_by(each => each.line) { taken.spread(edit tally) }
  tally
}

// What a line takes of one deduction, and the portions of it that the line names.
data Taken { line: Int, portions: List<Int>, amount: Rupees }

fn Taken.spread(self, edit tally: Tally) {
  var left = @amount
  for portion in @portions {
    amount = min(left, tally.unsupported[portion])
    tally.support_up_to(@line, portion, amount, :named)
    left -= amount
  }
}

// ## The order of a line's deductions

// When tax was received, as against a line's quarter. One invoice's tax is taken in this order.
type Turn = own_quarter | earlier | later | to_come

fn Turn.is_before(self, other: Turn) -> Bool { Int(self) < Int(other) }

fn Deduction.turn(self, quarter: Int) -> Turn {
  last = @received_in else return :to_come
  if last == quarter { :own_quarter } else if last < quarter { :earlier } else { :later }
}

fn Deduction.invoice(self) -> Str? {
  match @source {
    :invoice(invoice) => invoice[..]
    :advance(_, _) => none
  }
}

// A payment's quarters run from its invoice's to its receipt's. An advance that's only reached
// through an invoice comes last, since it may have its own line.
type Rank = in_its_quarters | outside_its_quarters | to_come | through_invoice

fn Line.rank(self, deduction: Deduction) -> Rank {
  if deduction.source is :advance(reference, _) and not @advances.has(reference) {
    return :through_invoice
  }

  received_in = deduction.received_in else return :to_come
  if deduction.booked_in <= @quarter <= received_in {
    :in_its_quarters
  } else {
    :outside_its_quarters
  }
}

// Sorts by rank, with tax that's ahead last. An invoice's earlier payments move up to the first of
// its later ones, and win the tie since they're older.
fn Line.likeliest_first(
  self,
  found: [Int],
  portions: [Portion],
  deductions: [Deduction],
) -> List<Int> {
  claim every at: Int { result.has(at) == found.has(at) }

  var first_later = Map<Str, Int>()
  oldest_first = found.sorted()
  for at in oldest_first {
    deduction = deductions[portions[at].deduction]
    if deduction.turn(@quarter) == :later and not deduction.is_ahead_of(@quarter) {
      _ = first_later.get_or_insert(deduction.invoice() else continue, at)
    }
  }

  oldest_first.sorted_by(at => {
    deduction = deductions[portions[at].deduction]
    if deduction.turn(@quarter) == :earlier
        and deduction.invoice() is some(invoice)
        and first_later.get(invoice) is some(later) {
      (false, Int(Rank.in_its_quarters), later)
    } else {
      (deduction.is_ahead_of(@quarter), Int(@rank(deduction)), at)
    }
  })
}

// ## One line's choice

// What a line could take of a deduction, which has this `place` in the line's order. An advance has
// no invoice.
data Offer {
  place: Int,
  deduction: Int,
  amount: Rupees,
  invoice: Str?,
  turn: Turn,
  rank: Rank,
  is_ahead: Bool,
}

fn Line.offer(self, place: Int, at: Int, deduction: Deduction, amount: Rupees) -> Offer {
  Offer {
    place,
    deduction: at,
    amount,
    invoice: deduction.invoice(),
    turn: deduction.turn(@quarter),
    rank: @rank(deduction),
    is_ahead: deduction.is_ahead_of(@quarter),
  }
}

// Returns the offers to take, in order, for as long as the tax lasts.
fn choose(offers: [Offer], tax: Rupees) -> List<Offer> {
  own = offers.filter(offer => offer.turn == :own_quarter and offer.rank != :through_invoice)
  if exact_fit(own, tax) is some(lump) { return lump }

  not_ahead = offers.filter(offer => not offer.is_ahead)
  beyond = tax - not_ahead.sum(offer => offer.amount)
  if beyond >= 0 {
    return not_ahead + fit_or_fill(offers.filter(offer => offer.is_ahead), beyond)
  }

  if not_ahead.size == own.size { own } else { fit_or_fill(not_ahead, tax) }
}

fn fit_or_fill(offers: [Offer], tax: Rupees) -> List<Offer> {
  fit_in_turn(offers.sorted_by(offer => (Int(offer.rank), offer.deduction)), tax) else copy offers
}

fn exact_fit(offers: [Offer], tax: Rupees) -> List<Offer>? {
  (try lumps.find(offers.map(offer => offer.amount), tax)).map(at => offers[at])
}

// Finds an exact fit that takes no invoice's tax out of turn.
// allow(may-not-terminate): each call is given fewer offers.
fn fit_in_turn(offers: [Offer], tax: Rupees) -> List<Offer>? {
  lump = try exact_fit(offers, tax)
  taken = Set.of(lump.map(offer => offer.deduction))
  passed = first_turns(offers.filter(offer => not taken.has(offer.deduction)))
  early = lump.first_where(offer => offer.comes_after(passed)) else return lump

  // Each invoice can double the search below, so among many this tries only their first turns.
  if offers.size > lumps.most_tried_in_full
      and offers.any(offer => offer.invoice is not none and offer.invoice != early.invoice) {
    firsts = first_turns(offers)
    return exact_fit(offers.filter(offer => not offer.comes_after(firsts)), tax)
  }

  // The fit has none of that invoice's tax from this turn on, or else all of it from before.
  without = offers.filter(offer => offer.invoice != early.invoice or offer.precedes(early))
  if fit_in_turn(without, tax) is some(found) { return found }
  needed = offers.filter(offer => offer.precedes(early))
  rest = offers.filter(offer => not offer.precedes(early))
  needed + try fit_in_turn(rest, tax - needed.sum(offer => offer.amount))
}

// Returns the first turn that each invoice has among the offers.
fn first_turns(offers: [Offer]) -> Map<Str, Turn> {
  var turns = Map<Str, Turn>()
  for Offer { invoice, turn, .. } in offers {
    edit first = turns.get_or_insert(invoice else continue, turn)
    if turn.is_before(first) { first = turn }
  }

  turns
}

fn Offer.precedes(self, other: Offer) -> Bool {
  @invoice == other.invoice and @turn.is_before(other.turn)
}

fn Offer.comes_after(self, turns: Map<Str, Turn>) -> Bool {
  @invoice is some(invoice) and turns.get(invoice) is some(turn) and turn.is_before(@turn)
}
