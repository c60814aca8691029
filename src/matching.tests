import random
import ./draws { picked, some_of }
import ./values { Rupees }

fn paid(invoice: Str, amount: Amount, booked_in: Int = 1, received_in: Int = 1) -> Deduction {
  Deduction { source: :invoice(invoice), amount, booked_in, received_in, ahead_until: booked_in }
}

fn to_come(invoice: Str, amount: Amount, booked_in: Int = 1) -> Deduction {
  Deduction { ..paid(invoice, amount, booked_in), received_in: none }
}

// Its tax is booked and received in one quarter.
fn paid_in(quarter: Int, invoice: Str, amount: Amount) -> Deduction {
  paid(invoice, amount, quarter, quarter)
}

fn line(quarter: Int, tax: Amount, invoices: List<Text> = []) -> Line {
  Line { quarter, tax, invoices }
}

fn unsupported(lines: [Line], deductions: [Deduction]) -> List<Rupees> {
  match_up(lines, deductions).unsupported
}

test "one line supports several deductions, and several lines one" {
  expect unsupported([line(1, 250)], [paid("A", 100), paid("B", 200)]) == [0, 50]
  expect unsupported([line(1, 30), line(1, 70)], [paid("A", 100)]) == [0]
  expect match_up([line(1, 130)], [paid("A", 100)]).unmatched == [30]
  expect unsupported([], [paid("A", 100)]) == [100]
}

test "a deduction is reported from its invoice's quarter on, and never before" {
  deduction = paid("A", 100, booked_in: 2, received_in: 3)
  expect unsupported([line(each(2, 3, 4, 9), 100)], [deduction]) == [0]
  expect unsupported([line(1, 100)], [deduction]) == [100]
}

test "the next quarter's report doesn't hide a deduction that was left out" {
  next = each(paid_in(2, "B", 100), to_come("B", 100, booked_in: 2))
  expect unsupported([line(2, 100)], [paid("A", 100), next]) == [100, 0]
  expect unsupported([line(2, 200)], [paid("A", 100), next]) == [0, 0]
}

test "a line with names supports only those, whatever its quarter" {
  deductions = [paid("A", 100), paid_in(3, "B", 100)]
  expect unsupported([line(1, 500, ["B"])], deductions) == [100, 0]
  expect unsupported([line(1, 500, ["Z"])], deductions) == [100, 100]
  expect unsupported([line(1, 100), line(2, 100, ["A"])], [paid("A", 100), paid("B", 100)])
    == [0, 0]
}

test "a line that has a choice leaves the others theirs" {
  deductions = [paid("A", 100), paid("B", 100), paid("C", 100)]
  rival = each(line(1, 100, ["A"]), line(1, 200, ["A", "C"]))
  expect match_up([line(1, 100, ["A", "B"]), rival], deductions).unmatched == [0, 0]
}

test "a line that names an invoice supports the instalment of its own quarter" {
  instalments = [paid("A", 50), paid("A", 50, received_in: 2)]
  expect unsupported([line(2, 50, ["A"])], instalments) == [50, 0]
}

test "an advance is supported by its own name, or last of all by its invoice's" {
  advance = Deduction {
    source: :advance("ADV", [Part { use_id: 0, invoice: "A", tax: 50 }]),
    amount: 50,
    booked_in: 1,
    received_in: 1,
    ahead_until: 1,
  }

  deductions = [advance, paid_in(2, "A", 50)]
  expect unsupported([Line { quarter: 2, tax: 50, advances: ["ADV"] }], deductions) == [0, 50]
  expect unsupported([line(2, 50, ["A"])], deductions) == [50, 0]
  expect unsupported([line(2, 100, ["A"])], deductions) == [0, 0]
}

test "a lump shows which of its invoices was left out" {
  deductions = [paid("A", 100), paid("B", 200), paid("C", 400)]
  names: List<Text> = if each(false, true) { ["A", "B", "C"] } else { [] }
  expect unsupported([line(1, 500, names)], deductions) == [0, 200, 0]
  expect unsupported([line(1, 200, names)], deductions) == [100, 0, 400]
}

test "a lump shows that one large deduction was left out, or that it was the only one reported" {
  small = List.filled_by(20, at => paid("S{at}", Rupees(1000 + at * at * at)))
  (large, rest) = (paid("LARGE", 200_000), small.sum(deduction => deduction.amount))
  names: List<Text> = if each(false, true) {
    List.filled_by(20, at => "S{at}") + ["LARGE"]
  } else {
    []
  }

  expect unsupported([line(1, rest, names)], [large] + small)
    == [Rupees(200_000)] + List.filled(20, Rupees(0))
  expect unsupported([line(1, 200_000, names)], small + [large])
    == small.map(deduction => Rupees(deduction.amount)) + [Rupees(0)]
}

test "a line that fits nothing doesn't take what another fits exactly" {
  deductions = [paid("A", 100), paid("B", 200)]
  expect unsupported([line(1, 150), line(1, 100)], deductions) == [0, 50]
}

test "a lump may hold a late report, and tax on an invoice that's still unpaid" {
  (late, own, awaited) = (paid("A", 70), paid_in(2, "B", 100), to_come("C", 400, booked_in: 2))
  expect unsupported([line(2, 170)], [late, own, awaited]) == [0, 0, 400]
  expect unsupported([line(2, 400)], [late, own, awaited]) == [70, 100, 0]
}

test "room is made through any number of lines" {
  lines = [
    line(1, 100, ["A", "B"]),
    line(1, 100, ["B", "C"]),
    line(1, 100, ["C", "D"]),
    line(1, 100, ["A", "B"]),
  ]
  expect unsupported(lines, ["A", "B", "C", "D"].map(name => paid(name, 100))) == [0, 0, 0, 0]
}

test "room is made for tax that has been withheld, and then for tax that's to come" {
  deductions = [paid("A", 100), paid("B", 100), paid("C", 100), to_come("D", 100)]
  lines = [line(1, 100, ["A", "D"]), line(1, 100, ["B", "C"]), line(1, 100, ["A", "B"])]
  expect unsupported(lines, deductions) == [0, 0, 0, 100]
  expect unsupported(lines + [line(1, 100, ["A", "B"])], deductions) == [0, 0, 0, 0]
}

test "a line that fits a named invoice's tax to come waits for it, if the lines fall short" {
  deductions = [paid("A", 100), to_come("B", 400)]
  expect unsupported([line(1, 400, ["A", "B"])], deductions) == [100, 0]
}

test "an exact fit that's out of turn gives way to one that isn't" {
  part_paid = [paid("A", 300), to_come("A", 500)]
  lines = [line(1, 500, ["A", "B"])]
  expect unsupported(lines, part_paid + [to_come("B", 500)]) == [300, 500, 0]
  expect unsupported(lines, [paid("B", 400)] + part_paid) == [0, 200, 500]

  many = List.filled_by(20, at => paid("A", 1)) + [to_come("A", 500), to_come("B", 500)]
  expect unsupported(lines, many)[20..] == [500, 0]

  earlier = List.filled_by(20, at => paid("A", Rupees(100 + at)))
  expect unsupported([line(2, 119, ["A"])], earlier + [paid("A", 7, received_in: 2)])
    == earlier.map(each => if each.amount == 112 { 0 } else { Rupees(each.amount) }) + [Rupees(0)]
}

test "between invoices, a later payment that's on time still comes before an earlier one" {
  deductions = [paid("A", 100), paid("B", 100, booked_in: 2, received_in: 3)]
  tax = each(Rupees(100), Rupees(60))
  expect unsupported([line(2, tax, ["A", "B"])], deductions) == [100, 100 - tax]
}

test "what's left of a line for tax that's ahead still takes an exact fit" {
  ahead = [paid_in(2, "B", 70), paid_in(2, "C", 30)]
  expect unsupported([line(1, 130, ["A", "B", "C"])], [paid("A", 100)] + ahead) == [0, 70, 0]
  expect unsupported([line(1, 70, ["A", "B", "C"])], [paid("A", 100)] + ahead) == [30, 70, 30]
}

test "a line without names takes what's left once the others have made room" {
  lines = [
    line(1, 100),
    line(1, 100, ["A", "B"]),
    line(1, 200, ["A", "C", "Z"]),
    line(1, 100, ["A", "C"]),
  ]
  tally = match_up(lines, ["A", "B", "C", "D"].map(name => paid(name, 100)))
  expect tally.unsupported == [0, 0, 0, 0] and tally.unmatched[0] == 0
}

type Position = Int where 1 <= it <= 4
data Drawn { quarter: Position, rupees: u8 }

// Without names, a line can support whatever was deducted by its quarter. So the most that can be
// supported is found by carrying the unsupported total from each quarter to the next.
test "as much is supported as could be" (reported: List<Drawn>, withheld: List<Drawn>) {
  var carried = 0
  for quarter in 1..=4 {
    carried += withheld.filter(each => each.quarter == quarter).sum(each => Int(each.rupees))
    carried -= min(
      carried,
      reported.filter(each => each.quarter == quarter).sum(each => Int(each.rupees)),
    )
  }

  lines = reported.map(each => line(each.quarter, Rupees(each.rupees)))
  deductions = withheld.map(each => paid("A", Rupees(each.rupees), each.quarter, each.quarter + 1))
  tally = match_up(lines, deductions)
  expect tally.unsupported.sum() == Rupees(carried)
  expect tally.matches.all(each => lines[each.line].quarter >= deductions[each.deduction].booked_in)
}

// ## Any lines with names

// There are few names and small amounts, so that lines overlap and often fit exactly.
const numbers: List<Text> = ["A", "B", "C", "D", "E"]
const references: List<Text> = ["X", "Y"]

fn draw_deduction(edit rng: random.Rng) -> Deduction {
  (number, amount) = (numbers[rng.below(numbers.size)], Rupees(1 + rng.below(6)))
  booked_in = 1 + rng.below(3)
  match rng.below(6) {
    0 => to_come(number, amount, booked_in)
    1 => {
      reference = references[rng.below(references.size)]
      parts = some_of(edit rng, numbers)
        .map(invoice => Part { use_id: 0, invoice, tax: Rupees(rng.below(4)) })
      Deduction {
        source: :advance(reference, parts),
        amount: max(amount, parts.sum(part => part.tax)),
        booked_in,
        received_in: booked_in,
        ahead_until: booked_in,
      }
    }
    else => paid(number, amount, booked_in, booked_in + rng.below(2))
  }
}

// Now and then one names nothing.
fn draw_line(edit rng: random.Rng) -> Line {
  Line {
    quarter: 1 + rng.below(4),
    tax: Rupees(rng.below(9)),
    invoices: some_of(edit rng, numbers),
    advances: some_of(edit rng, references),
  }
}

fn with_drawn_books(seed: Int, check: fn([Line], [Deduction])) {
  var rng = random.new(seed)
  for _ in 0..50 {
    lines = List.filled_by(rng.below(7), _ => draw_line(edit rng))
    deductions = List.filled_by(rng.below(9), _ => draw_deduction(edit rng))
    check(lines, deductions)
  }
}

// How much of the deduction the lines' names reach between them.
fn named_by(lines: [Line], deduction: Deduction) -> Rupees {
  invoices = lines.flat_map(each => each.invoices)
  match deduction.source {
    :invoice(invoice) => if invoices.has(invoice) { deduction.amount } else { 0 }
    :advance(reference, _) if lines.any(each => each.advances.has(reference)) => deduction.amount
    :advance(_, parts) => parts.filter(part => invoices.has(part.invoice)).sum(part => part.tax)
  }
}

// A group of lines can't account for more than the tax that it names, nor the other lines
// for more than they report. The lowest such limit can always be met (max-flow min-cut).
fn most_that_names_allow(lines: [Line], deductions: [Deduction]) -> Rupees {
  var most = lines.sum(each => each.tax)
  for bits in 0..(1 << lines.size) {
    group = picked(lines, bits)
    named = deductions.sum(deduction => named_by(group, deduction))
    others = picked(lines, ~bits).sum(each => each.tax)
    most = min(most, named + others)
  }

  most
}

// The database has one row for each of these.
fn are_distinct(matches: [Match]) -> Bool {
  Set.of(matches.map(each => (each.line, each.deduction, each.part))).size == matches.size
}

test "lines account for as much as their names allow, and for nothing else" (seed: Int) {
  with_drawn_books(seed, (lines, deductions) => {
    matches = match_up(lines, deductions).matches
    for each in matches {
      by = lines[each.line]
      has_names = by.invoices.size + by.advances.size > 0
      expect has_names == (each.basis == :named)
      expect has_names == (each.amount <= named_by([by], deductions[each.deduction]))
    }

    expect are_distinct(matches)
    expect matches.filter(each => each.basis == :named).sum(each => each.amount)
      == most_that_names_allow(lines, deductions)
  })
}

test "the first choice stands unless more can be accounted for, and no deduction loses" (
  seed: Int,
) {
  with_drawn_books(seed, (drawn, deductions) => {
    lines = drawn.filter(each => each.has_names())
    portions = portions_of(deductions)
    named = named_lines(lines, portions, deductions)
    chosen = first_choice(named, lines, portions, deductions).map(each => Match {
      line: each.line,
      deduction: portions[each.portion].deduction,
      amount: each.amount,
      basis: :named,
      part: portions[each.portion].part,
    })

    matches = match_up(lines, deductions).matches
    for at in 0..deductions.size { expect given_to(matches, at) >= given_to(chosen, at) }
    if matches.sum(each => each.amount) == chosen.sum(each => each.amount) {
      expect Set.of(matches) == Set.of(chosen)
    }
  })
}

// The customer splits each deduction among some lines, and each line names what went into it.
test "a customer who reports every rupee by name is never chased" (seed: Int) {
  var rng = random.new(seed)
  var lines = List.filled_by(1 + rng.below(30), _ => line(1 + rng.below(4), 0))
  var deductions = List<Deduction>()
  for number in 0..rng.below(60) {
    var withheld = Rupees(0)
    for _ in 0..=rng.below(3) {
      part = Rupees.units(1 + rng.below(30_000_000_000))
      edit reporting = lines[rng.below(lines.size)]
      reporting.tax += part
      reporting.invoices.push("{number}")
      withheld += part
    }

    deductions.push(paid("{number}", withheld, received_in: 1 + rng.below(4)))
  }

  tally = match_up(lines, deductions)
  expect tally.unsupported.sum() == 0 and tally.unmatched.sum() == 0
}

// ## Waiting for tax that's still to come

test "a lump may wait if the quarter's other lines support its deductions" {
  (late, own) = (paid("A", 70), paid_in(2, "B", 100))
  deductions = [late, own, to_come("C", 400, booked_in: 2), to_come("D", 900, booked_in: 2)]
  expect unsupported([line(2, 470), line(2, 60), line(2, 40)], deductions) == [0, 0, 0, 900]
  expect unsupported([line(2, 470), line(2, 60), line(2, 39)], deductions) == [70, 0, 0, 831]
}

test "a line that's one invoice's tax to come waits, even beside a lump that may not" {
  deductions = [paid("A", 500), paid("B", 700), to_come("C", 430), to_come("D", 269)]
  expect unsupported([line(1, 1199), line(1, 430)], deductions) == [0, 1, 0, 269]
}

test "a line that's only the rest of an invoice's tax to come doesn't wait for it" {
  deductions = [paid("A", 500), to_come("B", 400)]
  expect unsupported([line(1, 100, ["B"]), line(1, 300)], deductions) == [200, 300]
}

test "a lump that may not wait gives way to one that may, and then to one with a late report" {
  own = [paid_in(2, "B", 100), paid_in(2, "C", 30)]
  (late, awaited) = (paid("A", 70), to_come("D", 70, booked_in: 2))
  expect unsupported([line(2, 170)], own + [awaited, late]) == [0, 30, 70, 0]

  more = [
    to_come("E", 15, booked_in: 2),
    to_come("F", 25, booked_in: 2),
    to_come("G", 900, booked_in: 2),
  ]
  tally = match_up([line(2, 170)], own + [awaited, late] + more)
  expect tally.unsupported == [0, 0, 70, 70, 0, 0, 900]
  expect tally.matches.all(each => each.basis == :exact)
}

// One line's tax that supports nothing, as its statement shows it.
fn shown_unmatched(tally: Tally, line: Int, deductions: [Deduction]) -> Rupees {
  tally.reported[line]
    - tally.matches
      .filter(each => each.line == line and deductions[each.deduction].received_in is not none)
      .sum(each => each.amount)
}

test "a line without names waits while its quarter is short only if it's one invoice's tax" (
  seed: Int,
) {
  with_drawn_books(seed, (drawn, deductions) => {
    lines =
      drawn[..drawn.size / 2] + drawn[drawn.size / 2..].map(each => line(each.quarter, each.tax))
    tally = match_up(lines, deductions)
    expect are_distinct(tally.matches)

    for at, Line { quarter, tax, invoices, advances, .. } in lines {
      if invoices.size + advances.size > 0 or shown_unmatched(tally, at, deductions) == 0 {
        continue
      }

      if deductions.any(each => each.received_in is none and each.amount == tax) { continue }
      for position, Deduction { booked_in, received_in, .. } in deductions {
        if received_in is some(last) and booked_in <= quarter <= last {
          expect tally.unsupported[position] == 0
        }
      }
    }
  })
}

test "a customer who reports a rupee too little is chased for a rupee" (seed: Int) {
  var rng = random.new(seed)
  own = List.filled_by(1 + rng.below(12), at => paid("P{at}", Rupees(1 + rng.below(2000))))
  tax = own.sum(each => each.amount) - 1
  awaited = List
    .filled_by(rng.below(6), at => to_come("U{at}", Rupees(1 + rng.below(2000))))
    .filter(each => each.amount != tax)
  expect unsupported([line(1, tax)], own + awaited)[..own.size].sum() == 1
}

// ## Dated lines

fn booked(amount: Amount, day: DayNumber) -> Deduction {
  Deduction { ..paid("A", amount), deducted: Deducted { day, is_on_receipt: false } }
}

fn received(amount: Amount, day: DayNumber) -> Deduction {
  Deduction { ..paid("A", amount), deducted: Deducted { day, is_on_receipt: true } }
}

fn booked_to_come(amount: Amount, day: DayNumber) -> Deduction {
  Deduction { ..to_come("A", amount), deducted: Deducted { day, is_on_receipt: false } }
}

fn dated(tax: Amount, day: DayNumber, quarter: Int = 1) -> Line {
  Line { quarter, tax, dated: day }
}

test "nearest is in days either way, and ties go to the earlier day and then to the oldest" {
  lines = [dated(each(100, 60), 10)]
  left = 100 - lines[0].tax
  expect unsupported(lines, [received(100, 7), received(100, 12)]) == [100, left]
  expect unsupported(lines, [received(100, 13), received(100, 7)]) == [100, left]
  expect unsupported(lines, [booked(100, 7), booked(100, 7), booked_to_come(100, 7)])
    == [left, 100, 100]
}

test "on its own day, a dated line prefers an equal deduction to a lump, even of tax to come" {
  own_day: List<Deduction> = [booked(60, 9), booked_to_come(40, 9)]
  expect unsupported([dated(100, 9)], [booked(100, 8)] + own_day) == [100, 0, 0]
  expect unsupported([dated(100, 9)], own_day + [booked_to_come(100, 9)]) == [60, 40, 0]
}

test "a dated line prefers an equal deduction to a nearer lump, and a lump to what's nearest" {
  expect unsupported([dated(100, 9)], [booked(100, 1), booked(60, 8), booked(40, 9)]) == [0, 60, 40]
  expect unsupported([dated(100, 9)], [booked(60, 1), booked(40, 2), booked(90, 9)]) == [0, 0, 90]
}

test "an earlier dated line takes its lump before a later one takes its equal" {
  deductions = [booked(60, 1), booked(40, 2), booked(500, 3)]
  expect unsupported([dated(40, 9), dated(100, 8)], deductions) == [0, 0, 460]
  expect match_up([dated(40, 9), dated(100, 8)], deductions).matches.map(each => each.line)
    == [1, 1, 0]
}

test "dated lines make room through any number of others" {
  lines = List.filled_by(300, at => dated(100, 100 * at + 100)) + [dated(100, 30_100)]
  deductions = List.filled_by(301, at => booked(100, 100 * at))
  expect match_up(lines, deductions).matches.all(each => each.line == each.deduction)
  expect unsupported(lines, deductions).sum() == 0
}

test "a dated line that's moved goes to the nearest withheld tax, and then to tax that's to come" {
  deductions = [booked(100, 0), booked(100, 10), booked_to_come(100, 20), booked(300, 100)]
  for (tax, left) in [(100, [100, 0, 100, 0]), (250, [0, 0, 50, 0])] {
    expect unsupported([dated(300, 100), dated(Rupees(tax), 200)], deductions)
      == left.map(each => Rupees(each))
  }
}

test "a dated line doesn't move a line with names, or a plain one" {
  deductions = [booked(100, 100), Deduction { ..booked(100, 0), source: :invoice("B") }]
  other = each(line(1, 100), line(1, 100, ["A", "B"]))
  expect unsupported([other, dated(100, 200, quarter: 2)], deductions) == [0, 100]
}

// ## Any dated lines

// Days are drawn so that there are many ties, and many gaps at the very ends of a line's reach.
fn draw_day(edit rng: random.Rng) -> DayNumber { 60 * rng.below(5) + [0, 0, 1, 7, 8][rng.below(5)] }

// Most lines are dated, and some of those have names too.
fn with_dated_books(seed: Int, check: fn([Line], [Deduction])) {
  var rng = random.new(seed)
  for _ in 0..50 {
    var lines = List.filled_by(rng.below(8), _ => draw_line(edit rng))
    for edit each in lines {
      if rng.below(6) > 0 { each = line(each.quarter, each.tax) }
      if rng.below(6) > 0 { each.dated = draw_day(edit rng) }
    }

    var deductions = List.filled_by(rng.below(10), _ => draw_deduction(edit rng))
    for edit each in deductions {
      is_paid = each.received_in is not none
      if is_paid or rng.below(4) > 0 {
        each.deducted = Deducted {
          day: draw_day(edit rng),
          is_on_receipt: is_paid and rng.below(2) == 0,
        }
      }
    }

    check(lines, deductions)
  }
}

// How many days before a dated line the tax was deducted, if that's within its reach.
fn days_before(line: Line, deduction: Deduction) -> Int? {
  if line.invoices.size + line.advances.size > 0 { return none }
  (day, deducted) = (try line.dated, try deduction.deducted)
  gap = day - deducted.day
  if gap is 0..=120 or (deducted.is_on_receipt and gap is -7..=-1) { gap } else { none }
}

// As for names, the lowest limit that any group of lines sets can always be met.
fn most_that_reach_allows(lines: [Line], deductions: [Deduction], left: [Rupees]) -> Rupees {
  var most = lines.sum(each => each.tax)
  for bits in 0..(1 << lines.size) {
    group = picked(lines, bits)
    reached = List
      .filled_by(deductions.size, at => at)
      .filter(at => group.any(each => days_before(each, deductions[at]) is not none))
    others = picked(lines, ~bits).sum(each => each.tax)
    most = min(most, reached.sum(position => left[position]) + others)
  }

  most
}

fn given_to(matches: [Match], deduction: Int) -> Rupees {
  matches.filter(each => each.deduction == deduction).sum(each => each.amount)
}

test "dated lines account for as much as their reach allows, and for nothing else" (seed: Int) {
  with_dated_books(seed, (lines, deductions) => {
    matches = match_up(lines, deductions).matches
    expect are_distinct(matches)
    for each in matches {
      expect (each.basis == :dated)
        == (days_before(lines[each.line], deductions[each.deduction]) is not none)
    }

    others = matches.filter(each => each.basis != :dated)
    left = List.filled_by(deductions.size, at => deductions[at].amount - given_to(others, at))
    expect matches.filter(each => each.basis == :dated).sum(each => each.amount)
      == most_that_reach_allows(lines, deductions, left)
  })
}

// Single deductions come first. Counting in binary then gives the lumps in the order of their
// farthest deductions.
fn choices_among(nearest: [Int]) -> List<List<Int>> {
  nearest.map(position => List.filled(1, position))
    + List.filled_by(1 << nearest.size, bits => picked(nearest, bits))
}

// A slow model of a quarter's dated lines, which tries every lump.
fn match_dated_slowly(edit tally: Tally, lines: [Line], deductions: [Deduction], quarter: Int) {
  earliest_first = List
    .filled_by(lines.size, at => at)
    .filter(at => lines[at].quarter == quarter)
    .sorted_by(at => (lines[at].dated else 0, at))
  for fills in [false, true] {
    for at in earliest_first {
      nearest = List
        .filled_by(deductions.size, position => position)
        .filter_map(
          position => days_before(lines[at], deductions[position])
            .map(gap => (gap.abs(), -gap, position))
        )
        .sorted()
        .map(each => each.2)
        .filter(position => tally.unsupported[position] > 0)

      own_day = nearest.filter(position => days_before(lines[at], deductions[position]) == 0)
      choices = choices_among(own_day) + choices_among(nearest)
      fit = choices.first_where(
        choice => choice.sum(position => tally.unsupported[position]) == lines[at].tax
      )
      taken = if fills { copy nearest } else { copy (fit else continue) }
      for position in taken { tally.support(at, position, :dated) }
    }
  }
}

fn first_choices(lines: [Line], deductions: [Deduction]) -> Tally {
  var tally = match_named(lines, deductions)
  for quarter in 1..=4 {
    match_dated_slowly(edit tally, lines, deductions, quarter)
    plain =
      List.filled_by(lines.size, at => at).filter(at => lines[at] == line(quarter, lines[at].tax))
    match_plain(edit tally, plain, quarter, deductions)
  }

  tally
}

test "dated lines' choices stand unless more can be accounted for, and no deduction loses" (
  seed: Int,
) {
  with_dated_books(seed, (lines, deductions) => {
    (chosen, tally) = (first_choices(lines, deductions), match_up(lines, deductions))
    others = chosen.matches.filter(each => each.basis != :dated)
    expect tally.matches.filter(each => each.basis != :dated) == others
    for at, left in tally.unsupported { expect left <= chosen.unsupported[at] }
    for at, left in tally.unmatched { expect left <= chosen.unmatched[at] }
    if tally.unsupported.sum() == chosen.unsupported.sum() {
      expect Set.of(tally.matches) == Set.of(chosen.matches)
    }

    // Withheld tax gains all that it could if tax to come gained nothing.
    awaited =
      List.filled_by(deductions.size, at => at).filter(at => deductions[at].received_in is none)
    var left = List.filled_by(deductions.size, at => deductions[at].amount - given_to(others, at))
    for at in awaited { left[at] -= chosen.unsupported[at] }
    expect tally.matches.filter(each => each.basis == :dated).sum(each => each.amount)
        - awaited.sum(at => chosen.unsupported[at] - tally.unsupported[at])
      == most_that_reach_allows(lines, deductions, left)
  })
}

// The customer splits each deduction among some lines, and dates each within 120 days after it.
test "a customer who reports every rupee within reach is never chased" (seed: Int) {
  var rng = random.new(seed)
  var lines = List.filled_by(1 + rng.below(60), _ => dated(0, rng.below(1000), 1 + rng.below(4)))
  var deductions = List<Deduction>()
  for _ in 0..rng.below(120) {
    day = (lines[rng.below(lines.size)].dated else 0) - rng.below(121)
    var withheld = Rupees(0)
    for edit reporting in lines {
      if (reporting.dated else 0) - day is 0..=120 and rng.below(4) == 0 {
        part = Rupees.units(1 + rng.below(3_000_000))
        reporting.tax += part
        withheld += part
      }
    }

    deductions.push(booked(withheld, day))
  }

  tally = match_up(lines, deductions)
  expect tally.unsupported.sum() == 0 and tally.unmatched.sum() == 0
}
