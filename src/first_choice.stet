// What each line with names takes, before any is moved to make room.
part of matching

// `line` and `portion` are positions.
data Choice { line: Int, portion: Int, amount: Rupees }

// One line after another takes the likeliest of what's left. It may take what a later line needed.
fn first_choice(
  named: [NamedLine],
  lines: [Line],
  portions: [Portion],
  deductions: [Deduction],
) -> List<Choice> {
  var room = Room(portions, deductions)
  var choices = List<Choice>(), put_off = List<Taken>()
  for each in named {
    line = lines[each.line]
    groups = group_by_deduction(each.portions, portions)
    var offers = List<Offer>()
    for group, among in groups {
      (at, amount) = (portions[among[0]].deduction, room.reached_by(among, portions))
      if amount > 0 { offers.push(line.offer(group, at, deductions[at], amount)) }
    }

    var left = Rupees(line.tax)
    for offer in choose(offers, line.tax) {
      if left == 0 { break }
      taken = Taken {
        line: each.line,
        portions: groups[offer.group],
        amount: min(left, offer.amount),
      }

      left -= taken.amount
      room.in_deduction[offer.deduction] -= taken.amount
      if offer.is_through_invoice {
        taken.spread(edit room, edit choices)
      } else {
        put_off.push(taken)
      }
    }
  }

  // A line that names an advance and its invoices gets only the parts that other lines didn't need.
  for taken in put_off.sorted_by(each => each.line) { taken.spread(edit room, edit choices) }
  choices
}

// How much of each portion, and of each deduction, no line has taken yet.
data Room { in_portion: List<Rupees>, in_deduction: List<Rupees> }

fn Room.new(portions: [Portion], deductions: [Deduction]) -> Room {
  Room {
    in_portion: portions.map(portion => Rupees(portion.amount)),
    in_deduction: deductions.map(deduction => Rupees(deduction.amount)),
  }
}

// A line's portions come with each deduction's together.
fn group_by_deduction(named: [Int], portions: [Portion]) -> List<[Int]> {
  from named

  named.chunks_by(at => portions[at].deduction)
}

// How much of a deduction a line could take, if it names this group of its portions.
fn Room.reached_by(self, group: [Int], portions: [Portion]) -> Rupees {
  min(@in_deduction[portions[group[0]].deduction], group.sum(at => @in_portion[at]))
}

// What a line takes of one deduction, and the portions of it that the line names.
data Taken { line: Int, portions: List<Int>, amount: Rupees }

fn Taken.spread(self, edit room: Room, edit choices: List<Choice>) {
  var left = @amount
  for portion in @portions {
    amount = min(left, room.in_portion[portion])
    if amount == 0 { continue }
    choices.push(Choice { line: @line, portion, amount })
    room.in_portion[portion] -= amount
    left -= amount
  }
}

// ## The order of a line's deductions

fn Deduction.invoice(self) -> Str? {
  match @source {
    :invoice(invoice) => invoice[..]
    :advance(_, _) => none
  }
}

// Between invoices, a line prefers the lowest rank. An advance that it reaches only through an
// invoice comes after the rest, since that may have a line of its own.
table rank(timing: Timing, is_through_invoice: Bool) -> Int {
  :own_quarter or :later                         | false    => 1
  :earlier                                       | false    => 2
  :to_come                                       | false    => 3
  :own_quarter or :later or :earlier or :to_come | true     => 4
  :ahead_booked                                  | false    => 5
  :ahead_unbooked                                | false    => 6
  :ahead_to_come                                 | false    => 7
  :ahead_booked or :ahead_unbooked or :ahead_to_come | true => 8
}

fn Line.is_through_invoice(self, deduction: Deduction) -> Bool {
  deduction.source is :advance(reference, _) and not @advances.has(reference)
}

// Sorts by rank, with tax that's ahead last. An invoice's earlier payments move up to the first of
// its later ones, and win the tie since they're older.
fn Line.likeliest_first(
  self,
  found: [Int],
  portions: [Portion],
  deductions: [Deduction],
) -> List<Int> {
  claim every at: Int { result.has(at) == found.has(at) }

  var first_later = Map<Str, Int>()
  oldest_first = found.sorted()
  for at in oldest_first {
    deduction = deductions[portions[at].deduction]
    if deduction.timing(@quarter) == :later {
      _ = first_later.get_or_insert(deduction.invoice() else continue, at)
    }
  }

  oldest_first.sorted_by(at => {
    deduction = deductions[portions[at].deduction]
    if deduction.timing(@quarter) == :earlier
        and deduction.invoice() is some(invoice)
        and first_later.get(invoice) is some(later) {
      (rank(:later, false), later)
    } else {
      (rank(deduction.timing(@quarter), @is_through_invoice(deduction)), at)
    }
  })
}

// ## One line's choice

// What a line could take of a deduction, through its `group` of portions. An advance has no
// invoice.
data Offer {
  group: Int,
  deduction: Int,
  amount: Rupees,
  invoice: Str?,
  timing: Timing,
  is_through_invoice: Bool,
}

fn Line.offer(self, group: Int, at: Int, deduction: Deduction, amount: Rupees) -> Offer {
  Offer {
    group,
    deduction: at,
    amount,
    invoice: deduction.invoice(),
    timing: deduction.timing(@quarter),
    is_through_invoice: @is_through_invoice(deduction),
  }
}

// Returns the offers to take, in order, for as long as the tax lasts.
fn choose(offers: [Offer], tax: Rupees) -> List<Offer> {
  own = offers.filter(offer => offer.timing == :own_quarter and not offer.is_through_invoice)
  if exact_fit(own, tax) is some(lump) { return lump }

  not_ahead = offers.filter(offer => not offer.timing.is_ahead)
  beyond = tax - not_ahead.sum(offer => offer.amount)
  if beyond >= 0 {
    return not_ahead + fit_or_fill(offers.filter(offer => offer.timing.is_ahead), beyond)
  }

  if not_ahead.size == own.size { own } else { fit_or_fill(not_ahead, tax) }
}

fn fit_or_fill(offers: [Offer], tax: Rupees) -> List<Offer> {
  fit_in_turn(
    offers.sorted_by(offer => (rank(offer.timing, offer.is_through_invoice), offer.deduction)),
    tax,
  ) else copy offers
}

fn exact_fit(offers: [Offer], tax: Rupees) -> List<Offer>? {
  (try lumps.find(offers.map(offer => offer.amount), tax)).map(at => offers[at])
}

// Finds an exact fit that takes no invoice's tax out of turn.
// allow(may-not-terminate): each call is given fewer offers.
fn fit_in_turn(offers: [Offer], tax: Rupees) -> List<Offer>? {
  lump = try exact_fit(offers, tax)
  taken = Set.of(lump.map(offer => offer.deduction))
  passed = first_turns(offers.filter(offer => not taken.has(offer.deduction)))
  early = lump.first_where(offer => offer.comes_after(passed)) else return lump

  // Each invoice can double the search below, so among many this tries only their first turns.
  if offers.size > lumps.most_tried_in_full
      and offers.any(offer => offer.invoice is not none and offer.invoice != early.invoice) {
    firsts = first_turns(offers)
    return exact_fit(offers.filter(offer => not offer.comes_after(firsts)), tax)
  }

  // The fit has none of that invoice's tax from this turn on, or else all of it from before.
  without = offers.filter(offer => offer.invoice != early.invoice or offer.precedes(early))
  if fit_in_turn(without, tax) is some(found) { return found }
  needed = offers.filter(offer => offer.precedes(early))
  rest = offers.filter(offer => not offer.precedes(early))
  needed + try fit_in_turn(rest, tax - needed.sum(offer => offer.amount))
}

// Returns the first turn that each invoice has among the offers.
fn first_turns(offers: [Offer]) -> Map<Str, Timing> {
  var turns = Map<Str, Timing>()
  for Offer { invoice, timing, .. } in offers {
    edit first = turns.get_or_insert(invoice else continue, timing)
    if timing.is_before(first) { first = timing }
  }

  turns
}

fn Offer.precedes(self, other: Offer) -> Bool {
  @invoice == other.invoice and @timing.is_before(other.timing)
}

fn Offer.comes_after(self, turns: Map<Str, Timing>) -> Bool {
  @invoice is some(invoice) and turns.get(invoice) is some(turn) and turn.is_before(@timing)
}
