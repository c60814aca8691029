// The order in which a line with names takes its deductions. `choose` has the steps.
part of matching

// Returns the offers to take, one after another, for as long as the tax lasts. They're given in
// the line's `filling_order`.
fn choose(offers: [Offer], tax: Rupees) -> List<Offer> {
  // 1. It takes an exact fit among the payments and named advances of its own quarter.
  if exact_fit(offers.filter(offer => offer.is_own()), tax) is some(lump) { return lump }

  // 2. It gets to tax that's ahead only by taking all else.
  var taken = List<Offer>(), open = offers.filter(offer => not offer.timing.is_ahead)
  if open.sum(offer => offer.amount) <= tax {
    taken = replace(edit open, offers.filter(offer => offer.timing.is_ahead))
  }

  // 3. It takes an exact fit that keeps each invoice's tax in turn, and prefers earlier places. If
  // only its own quarter is open, step 1 has made this search, which is too slow to make twice.
  if not open.all(offer => offer.is_own()) {
    left = tax - taken.sum(offer => offer.amount)
    if fit_in_turn(open.sorted_by(offer => offer.place), left) is some(lump) { return taken + lump }
  }

  // 4. It fills what's open.
  taken + open
}

// ## Places

// Between invoices, a line prefers the lowest rank, and then the oldest deduction.
data Place { rank: Int, deduction: Int }
Place is Ordered

// An advance that the line reaches only through an invoice may have a line of its own.
table rank(timing: Timing, is_through_invoice: Bool) -> Int {
  :own_quarter or :later             | false => 1
  :earlier                           | false => 2
  :to_come                           | false => 3
  :own_quarter or :earlier or :later | true  => 4
  :ahead_booked                      | false => 5
  :ahead_unbooked                    | false => 6
  :ahead_to_come                     | false => 7
  _                                  | true  => 8
}

fn Line.is_through_invoice(self, deduction: Deduction) -> Bool {
  deduction.source is :advance(reference, _) and not @advances.has(reference)
}

// Puts the portions that a line names in the order of their places. Filling has to keep each
// invoice's tax in turn too, so its earlier payments move up to just before its later ones.
fn Line.filling_order(
  self,
  found: [Int],
  portions: [Portion],
  deductions: [Deduction],
) -> List<Int> {
  claim every at: Int { result.has(at) == found.has(at) }

  oldest_first = found.sorted()
  var first_later = Map<Str, Int>()
  for portion in oldest_first {
    at = portions[portion].deduction
    if deductions[at].timing(@quarter) == :later and deductions[at].invoice() is some(invoice) {
      _ = first_later.get_or_insert(invoice, at)
    }
  }

  // What has moved up shares that payment's place, and wins the tie since it's older.
  oldest_first.sorted_by(portion => {
    at = portions[portion].deduction
    timing = deductions[at].timing(@quarter)
    if timing == :earlier
        and deductions[at].invoice() is some(invoice)
        and first_later.get(invoice) is some(later) {
      Place { rank: rank(:later, is_through_invoice: false), deduction: later }
    } else {
      Place { rank: rank(timing, @is_through_invoice(deductions[at])), deduction: at }
    }
  })
}

// ## Offers

// What a line could take of a deduction, through its `group` of portions. An advance has no
// invoice.
data Offer {
  group: Int,
  place: Place,
  amount: Rupees,
  invoice: Str?,
  timing: Timing,
  is_through_invoice: Bool,
}

fn Line.offer(self, group: Int, at: Int, deduction: Deduction, amount: Rupees) -> Offer {
  (timing, is_through_invoice) = (deduction.timing(@quarter), @is_through_invoice(deduction))
  place = Place { rank: rank(timing, is_through_invoice), deduction: at }
  Offer { group, place, amount, invoice: deduction.invoice(), timing, is_through_invoice }
}

// It's a payment, or an advance that the line names, and was received in the line's quarter.
fn Offer.is_own(self) -> Bool { @timing == :own_quarter and not @is_through_invoice }

// ## Exact fits

fn exact_fit(offers: [Offer], tax: Rupees) -> List<Offer>? {
  (try lumps.find(offers.map(offer => offer.amount), tax)).map(at => offers[at])
}

// Finds an exact fit that takes no invoice's tax out of turn.
// allow(may-not-terminate): each call is given fewer offers.
fn fit_in_turn(offers: [Offer], tax: Rupees) -> List<Offer>? {
  lump = try exact_fit(offers, tax)
  taken = Set.of(lump.map(offer => offer.place.deduction))
  passed = first_turns(offers.filter(offer => not taken.has(offer.place.deduction)))
  early = lump.first_where(offer => offer.comes_after(passed)) else return lump

  // Each invoice can double the search below, so among many this tries only their first turns.
  if offers.size > lumps.most_tried_in_full
      and offers.any(offer => offer.invoice is not none and offer.invoice != early.invoice) {
    firsts = first_turns(offers)
    return exact_fit(offers.filter(offer => not offer.comes_after(firsts)), tax)
  }

  // The fit has none of that invoice's tax from this turn on, or else all of it from before.
  without = offers.filter(offer => offer.invoice != early.invoice or offer.precedes(early))
  if fit_in_turn(without, tax) is some(found) { return found }
  needed = offers.filter(offer => offer.precedes(early))
  rest = offers.filter(offer => not offer.precedes(early))
  needed + try fit_in_turn(rest, tax - needed.sum(offer => offer.amount))
}

// Returns the first turn that each invoice has among the offers.
fn first_turns(offers: [Offer]) -> Map<Str, Timing> {
  var turns = Map<Str, Timing>()
  for Offer { invoice, timing, .. } in offers {
    edit first = turns.get_or_insert(invoice else continue, timing)
    if timing.is_before(first) { first = timing }
  }

  turns
}

fn Offer.precedes(self, other: Offer) -> Bool {
  @invoice == other.invoice and @timing.is_before(other.timing)
}

fn Offer.comes_after(self, turns: Map<Str, Timing>) -> Bool {
  @invoice is some(invoice) and turns.get(invoice) is some(turn) and turn.is_before(@timing)
}
