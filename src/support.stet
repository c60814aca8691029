// Keeps a record of which statement lines support which deductions. It's worked out afresh from all
// of a customer's books after each change, so it never depends on the order of entry.
import json { Json }
import sql { Row }
import time { Date }
import server/db { Tx }
import server/row { required }
import ./access { Books }
import ./matching { Deducted, Deduction, Line, Part, for_part, may_support }
import ./quarters { Quarter }
import ./tally { Basis, for_deduction, from_line, only_named }
import ./values { Amount, DeductsOn, Rupees }

data Support is Row {
  customer_id: Int,
  statement_id: Int,
  line: Int,
  payment_id: Int,
  use_id: Int?,  // the part of an advance, if the line reached that by its invoice's name
  amount: Rupees,
  basis: Basis,
}

pub fn rematch(edit tx: Tx, books: Books) {
  // What's saved comes from the books as they're loaded now, and never from earlier supports.
  claim if succeeds { save returned _ }
  claim before save(_, _, wanted) { last supports_for returned found and found == wanted }
  claim before supports_for(customer_id, deducts_on, lines, paid, to_come) {
    customer_id == books.customer_id
      and last load_deducts_on returned setting
      and setting == deducts_on
      and last load_lines returned all_lines
      and all_lines == lines
      and last load_paid returned all_paid
      and all_paid == paid
      and last load_to_come returned all_to_come
      and all_to_come == to_come
  }

  (deducts_on, lines) = (load_deducts_on(edit tx, books), load_lines(edit tx, books))
  (paid, to_come) = (load_paid(edit tx, books), load_to_come(edit tx, books))
  save(edit tx, books, supports_for(books.customer_id, deducts_on, lines, paid, to_come))
}

// `lines` are those of the current statements.
fn supports_for(
  customer_id: Int,
  deducts_on: DeductsOn,
  lines: [LineRow],
  paid: [PaidRow],
  to_come: [ToComeRow],
) -> List<Support> {
  // So a deduction that no current line may support has no support, whatever it had before.
  claim every support in result {
    support.customer_id == customer_id and any line in lines {
      is_from(support, line) and any row in paid {
        row.id == support.payment_id
          and (allows(line, row, deducts_on) or any part in row.parts.value {
            support.use_id == some(part.use_id) and line.invoices.has(part.invoice)
          })
      }
    }
  }

  // A deduction isn't left open while a line that may support it has tax to spare, unless that
  // line may be waiting for tax that's still to come.
  claim every line in lines {
    every row in paid {
      not (allows(line, row, deducts_on) or has_open_part(line, row, result))
        or total(result, support => support.payment_id == row.id) >= row.withheld
        or total(result, support => is_from(support, line)) >= line.tax
        or any invoice in to_come { may_wait_for(line, invoice, deducts_on) }
    }
  }

  // Nobody is chased for a deduction that's on time while its quarter's plain line has tax
  // unmatched, unless that line is exactly one unpaid invoice's tax to come.
  claim every line in lines {
    every row in paid {
      not (is_nameless(line)
          and line.dated is none
          and is_on_time_in(line.quarter, row, deducts_on))
        or total(result, support => support.payment_id == row.id) >= row.withheld
        or total(result, support => is_from(support, line)) >= line.tax
        or any invoice in to_come {
          may_wait_for(line, invoice, deducts_on) and invoice.tax_to_come == line.tax
        }
    }
  }

  reported = lines.map(row => row.to_line())
  deductions =
    paid.map(row => row.deduction(deducts_on)) + to_come.map(row => row.deduction(deducts_on))
  tally = matching.match_up(reported, deductions)

  // What was set aside for unpaid invoices supports nothing until they're paid.
  supports = tally.matches.filter(found => found.deduction < paid.size).map(found => Support {
    customer_id,
    statement_id: lines[found.line].statement_id,
    line: lines[found.line].line,
    payment_id: paid[found.deduction].id,
    use_id: found.part.map(at => paid[found.deduction].parts.value[at].use_id),
    amount: found.amount,
    basis: found.basis,
  })

  prove every at, line in lines {
    every position, row in paid {
      allows(line, row, deducts_on) == may_support(reported[at], deductions[position])
    }
  }

  prove every at, row in paid {
    total(supports, support => support.payment_id == row.id) >= for_deduction(tally.matches, at)
  }

  prove every at, line in lines {
    if every row in to_come { not may_wait_for(line, row, deducts_on) } {
      every found in tally.matches { found.line != at or found.deduction < paid.size }
    }
  }

  prove every at, line in lines {
    if every found in tally.matches { found.line != at or found.deduction < paid.size } {
      total(supports, support => is_from(support, line)) >= from_line(tally.matches, at)
    }
  }

  prove every at, row in paid {
    every position, part in row.parts.value {
      total(supports, support => support.use_id == some(part.use_id))
        >= for_part(only_named(tally.matches), at, position)
    }
  }

  prove every at, line in lines {
    every position, row in paid {
      not has_open_part(line, row, supports)
        or tally.unmatched[at] == 0
        or tally.unsupported[position] == 0
    }
  }

  supports
}

data Stored is Row { id: Int, support: Support }

// Writes only what has changed, which is seldom more than the latest quarter's.
fn save(edit tx: Tx, books: Books, wanted: [Support]) {
  claim if succeeds { changes(_, wanted) returned _ }

  (stale, missing) = changes(tx.all<Stored>("select * from {books.supports()}"), wanted)
  tx.execute("delete from {books.supports()} where id = any({stale})")
  _ = tx.insert_all(books.supports(), missing)
}

// Returns the ids of the rows to delete, and the supports to add.
fn changes(stored: [Stored], wanted: [Support]) -> (List<Int>, List<Support>) {
  // Afterward, just the wanted supports are stored.
  claim every id: Int {
    result.0.has(id) == any row in stored { row.id == id and not wanted.has(row.support) }
  }

  claim every support: Support {
    result.1.has(support)
      == (wanted.has(support) and every row in stored { row.support != support })
  }

  (is_wanted, is_stored) = (Set.of(wanted), Set.of(stored.map(row => row.support)))
  stale = stored.filter(row => not is_wanted.has(row.support)).map(row => row.id)
  (stale, wanted.filter(support => not is_stored.has(support)))
}

fn load_deducts_on(edit tx: Tx, books: Books) -> DeductsOn {
  required(tx.one<DeductsOn>("select deducts_on from {books.customer()}"))
}

data LineRow is Row {
  statement_id: Int,
  line: Int,
  quarter: Quarter,
  tax: Amount,
  dated: Date?,
  invoices: List<Text>,
  advances: List<Text>,
}

fn LineRow.to_line(self) -> Line {
  Line {
    quarter: @quarter.position(),
    tax: @tax,
    dated: @dated.map(day => day.day_number()),
    invoices: @invoices,
    advances: @advances,
  }
}

fn load_lines(edit tx: Tx, books: Books) -> List<LineRow> {
  tx.all<LineRow>("""
    select statement_id, line, year, quarter, tax, dated, invoices, advances
    from {books.statement_lines()} join {books.statements()} on statement.id = statement_id
    where is_current order by year, quarter, line
    """)
}

// A payment from which tax was withheld. An advance has no invoice.
data PaidRow is Row {
  id: Int,
  withheld: Amount,
  reference: Text,
  received_on: Date,
  invoice: Text?,
  issued_on: Date?,
  parts: json.AsText<List<Part>>,  // the earliest invoice first
}

// deductions.seen_by shows the same day as `deducted_on`.
fn PaidRow.deduction(self, deducts_on: DeductsOn) -> Deduction {
  earliest = min(@issued_on else @received_on, @received_on)
  deducted_on = match deducts_on {
    :booking => earliest
    :payment => @received_on
  }

  booked_in = quarters.containing(earliest).position()
  Deduction {
    source: if @invoice is some(number) {
      :invoice(number)
    } else {
      :advance(@reference, @parts.value)
    },
    amount: @withheld,
    booked_in,
    received_in: quarters.containing(@received_on).position(),
    ahead_until: match deducts_on {
      :booking => booked_in
      :payment => max(booked_in, earliest_quarter_sent(@received_on))
    },
    deducted: Deducted {
      day: deducted_on.day_number(),
      is_on_receipt: deducted_on == @received_on,
    },
  }
}

// Money that arrives in a quarter's first few days may have been sent in the quarter before.
fn earliest_quarter_sent(received_on: Date) -> Int {
  is_early = received_on.month % 3 == 1 and received_on.day <= matching.days_in_transit
  quarters.containing(received_on).position() - if is_early { 1 } else { 0 }
}

fn load_paid(edit tx: Tx, books: Books) -> List<PaidRow> {
  tx.all<PaidRow>("""
    select payment.id, payment.withheld, reference, received_on, number as invoice, issued_on,
      coalesce(used.parts, '[]') as parts
    from {books.payments()}
      join {books.receipts()} on receipt.id = payment.receipt_id
      left join {books.invoices()} on invoice.id = payment.invoice_id
      left join (
        select advance_id, jsonb_agg(
          jsonb_build_object('use_id', advance_use.id, 'invoice', number, 'tax', advance_use.withheld)
          order by issued_on, number) as parts
        from {books.advance_uses()} join {books.invoices()} on invoice.id = advance_use.invoice_id
        where advance_use.withheld > 0
        group by advance_id) used on used.advance_id = payment.id
    where payment.withheld > 0
    order by received_on, issued_on, number, reference
    """)
}

// An invoice from which tax is still to be withheld.
data ToComeRow is Row { number: Text, issued_on: Date, tax_to_come: Amount }

fn ToComeRow.deduction(self, deducts_on: DeductsOn) -> Deduction {
  booked_in = quarters.containing(@issued_on).position()
  Deduction {
    source: :invoice(@number),
    amount: @tax_to_come,
    booked_in,
    received_in: none,
    ahead_until: match deducts_on {
      :booking => booked_in
      :payment => none
    },
    deducted: match deducts_on {
      :booking => Deducted { day: @issued_on.day_number(), is_on_receipt: false }
      :payment => none
    },
  }
}

fn load_to_come(edit tx: Tx, books: Books) -> List<ToComeRow> {
  tx.all<ToComeRow>("""
    select number, issued_on, tax_to_come from {books.invoices()}
    where tax_to_come > 0 order by issued_on, number
    """)
}

// ## What the claims mean

spec fn is_from(support: Support, line: LineRow) -> Bool {
  support.statement_id == line.statement_id and support.line == line.line
}

spec fn total(supports: [Support], counts: fn(Support) -> Bool) -> Rupees {
  supports.sum(support => if counts(support) { support.amount } else { Rupees(0) })
}

// The first quarter ends with June.
spec fn is_by_end_of(day: Date, quarter: Quarter) -> Bool {
  day.year * 12 + day.month <= quarter.year.starts_in * 12 + 3 + quarter.quarter * 3
}

spec fn is_by_week_after(day: Date, quarter: Quarter) -> Bool {
  months_after = day.year * 12 + day.month - (quarter.year.starts_in * 12 + 3 + quarter.quarter * 3)
  months_after <= 0 or (months_after == 1 and day.day <= 7)
}

// An advance goes by its receipt alone.
spec fn is_ahead_of(quarter: Quarter, row: PaidRow, deducts_on: DeductsOn) -> Bool {
  has_begun = is_by_end_of(row.received_on, quarter)
    or (row.issued_on is some(day) and is_by_end_of(day, quarter))
  not has_begun or (deducts_on == :payment and not is_by_week_after(row.received_on, quarter))
}

// The tax isn't ahead of the quarter, and wasn't received before it.
spec fn is_on_time_in(quarter: Quarter, row: PaidRow, deducts_on: DeductsOn) -> Bool {
  not is_ahead_of(quarter, row, deducts_on)
    and row.received_on.year * 12 + row.received_on.month
      > quarter.year.starts_in * 12 + quarter.quarter * 3
}

spec fn is_nameless(line: LineRow) -> Bool { line.invoices.is_empty() and line.advances.is_empty() }

spec fn days_between(from: Date, to: Date) -> Int { to.day_number() - from.day_number() }

spec fn reaches(day: Date, row: PaidRow, deducts_on: DeductsOn) -> Bool {
  if deducts_on == :booking and row.issued_on is some(issued_on) and issued_on < row.received_on {
    0 <= days_between(issued_on, day) <= 120
  } else {
    -7 <= days_between(row.received_on, day) <= 120
  }
}

// The line may support all of the deduction.
spec fn allows(line: LineRow, row: PaidRow, deducts_on: DeductsOn) -> Bool {
  if is_nameless(line) {
    if line.dated is some(day) {
      reaches(day, row, deducts_on)
    } else {
      not is_ahead_of(line.quarter, row, deducts_on)
    }
  } else if row.invoice is some(number) {
    line.invoices.has(number)
  } else {
    line.advances.has(row.reference)
  }
}

// An invoice that the line names has tax from this advance that its name could still support.
spec fn has_open_part(line: LineRow, row: PaidRow, supports: [Support]) -> Bool {
  row.invoice is none and any part in row.parts.value {
    line.invoices.has(part.invoice)
      and total(supports, support => support.use_id == some(part.use_id)) < part.tax
  }
}

spec fn may_wait_for(line: LineRow, invoice: ToComeRow, deducts_on: DeductsOn) -> Bool {
  if not is_nameless(line) {
    line.invoices.has(invoice.number)
  } else if line.dated is some(day) {
    deducts_on == :booking and 0 <= days_between(invoice.issued_on, day) <= 120
  } else {
    deducts_on == :booking and is_by_end_of(invoice.issued_on, line.quarter)
  }
}
