// Keeps a record of which statement lines support which deductions. It's worked out afresh from all
// of a customer's books after each change, so it never depends on the order of entry.
import sql { Row }
import time { Date }
import server/db { Tx }
import ./access { Books }
import ./matching { Deduction, Line }
import ./quarters { Quarter }
import ./tally { Basis }
import ./values { Amount, Rupees }

data Support is Row {
  customer_id: Int,
  statement_id: Int,
  line: Int,
  payment_id: Int,
  amount: Rupees,
  basis: Basis,
}

pub fn rematch(edit tx: Tx, books: Books) {
  (lines, paid) = (load_lines(edit tx, books), load_paid(edit tx, books))
  deductions = paid.map(row => row.deduction()) + load_unpaid(edit tx, books)
  tally = matching.match_up(lines.map(row => row.to_line()), deductions)

  // What was set aside for unpaid invoices supports nothing until they're paid.
  supports = tally.matches.filter(found => found.deduction < paid.size).map(found => Support {
    customer_id: books.customer_id,
    statement_id: lines[found.line].statement_id,
    line: lines[found.line].line,
    payment_id: paid[found.deduction].id,
    amount: found.amount,
    basis: found.basis,
  })

  save(edit tx, books, supports)
}

// Matches the books that a migration has listed, which would otherwise wait for their next change.
// A customer for whom that fails stays listed for the next start.
pub fn rematch_listed() {
  for id in db.snapshot(tx => access.customers_to_rematch(edit tx)) {
    db.transaction(tx => {
      if access.take_to_rematch(edit tx, id) is some(books) { rematch(edit tx, books) }
    }) catch e {
      Log.line("couldn't match customer {id}'s books again: {e}")
    }
  }
}

data Stored is Row { id: Int, support: Support }

// Writes only what has changed, which is seldom more than the latest quarter's.
fn save(edit tx: Tx, books: Books, wanted: [Support]) {
  var unwanted =
    Map.of(tx.all<Stored>("select * from {books.supports()}"), row => (row.support, row.id))
  var missing = List<Support>()
  for support in wanted {
    if unwanted.swap_remove(support) is none { missing.push(support) }
  }

  tx.execute("delete from {books.supports()} where id = any({unwanted.values()})")
  _ = tx.insert_all(books.supports(), missing)
}

data LineRow is Row {
  statement_id: Int,
  line: Int,
  quarter: Quarter,
  tax: Amount,
  invoices: List<Text>,
  advances: List<Text>,
}

fn LineRow.to_line(self) -> Line {
  Line { quarter: @quarter.position(), tax: @tax, invoices: @invoices, advances: @advances }
}

fn load_lines(edit tx: Tx, books: Books) -> List<LineRow> {
  tx.all<LineRow>("""
    select statement_id, line, year, quarter, tax, invoices, advances
    from {books.statement_lines()} join {books.statements()} on statement.id = statement_id
    where is_current order by year, quarter, line
    """)
}

// A payment from which tax was withheld. An advance has no invoice.
data PaidRow is Row {
  id: Int,
  withheld: Amount,
  reference: Text,
  received_on: Date,
  invoice: Text?,
  issued_on: Date?,
  used_on: List<Text>,
}

fn PaidRow.deduction(self) -> Deduction {
  earliest = min(@issued_on else @received_on, @received_on)
  Deduction {
    source: if @invoice is some(number) {
      :payment(number)
    } else {
      :advance(@reference, @used_on)
    },
    amount: @withheld,
    first: quarters.containing(earliest).position(),
    last: quarters.containing(@received_on).position(),
  }
}

fn load_paid(edit tx: Tx, books: Books) -> List<PaidRow> {
  tx.all<PaidRow>("""
    select payment.id, payment.withheld, reference, received_on, number as invoice, issued_on,
      coalesce(uses.numbers, '\{}') as used_on
    from {books.payments()}
      join {books.receipts()} on receipt.id = payment.receipt_id
      left join {books.invoices()} on invoice.id = payment.invoice_id
      left join (
        select advance_id, array_agg(number) as numbers
        from {books.advance_uses()} join {books.invoices()} on invoice.id = advance_use.invoice_id
        group by advance_id) uses on uses.advance_id = payment.id
    where payment.withheld > 0
    order by received_on, issued_on, number, reference
    """)
}

data UnpaidRow is Row { number: Text, issued_on: Date, tax_to_come: Amount }

fn load_unpaid(edit tx: Tx, books: Books) -> List<Deduction> {
  rows = tx.all<UnpaidRow>("""
    select number, issued_on, tax_to_come from {books.invoices()}
    where tax_to_come > 0 order by issued_on, number
    """)

  rows.map(row => Deduction {
    source: :unpaid(row.number),
    amount: row.tax_to_come,
    first: quarters.containing(row.issued_on).position(),
    last: none,
  })
}
