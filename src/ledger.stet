// Keeps balances and matches in step with the documents.
import error
import sql { Row }
import tasks
import server/db { Db, Tx }
import ./access { Books }
import ./settlement { Bill, Charge, Credit, Overpaid, Payment, Prepaid }
import ./splits { Split, Use }
import ./support
import ./values { Amount, Rupees }

// The books have been matched again, and nothing has been written since.
pub spec fn is_up_to_date() -> Bool {
  support.rematch returned _ and after support.rematch returned _ { Db.write never called }
}

// Every change to a customer's documents ends with this, and names the invoices that it touched.
// It also settles any that a migration has listed.
pub fn bring_up_to_date(edit tx: Tx, books: Books, invoice_ids: [Int]) {
  var touched = Set.of(invoice_ids)
  touched.extend(tx.execute_all<Int>("delete from {books.to_settle()} returning invoice_id"))
  touched.extend(split_advances(edit tx, books))
  for id in touched { settle_invoice(edit tx, books, id) }
  support.rematch(edit tx, books)
}

// Brings up to date the books that a migration has listed, which would otherwise wait for their
// next change. A customer for whom that fails stays listed for the next start.
pub fn rematch_listed() {
  for id in db.snapshot(tx => access.customers_to_rematch(edit tx)) {
    attempt_for(id, () => db.transaction(tx => {
      if access.take_to_rematch(edit tx, id) is some(books) { bring_up_to_date(edit tx, books, []) }
    }))
  }
}

// This runs outside any request, where a panic would otherwise keep the service from starting.
fn attempt_for(customer_id: Int, work: concurrent fn() fails error.Error) {
  tasks.isolated(() => work()) catch e {
    Log.line("couldn't match customer {customer_id}'s books again: {e}")
  }
}

// ## Advances

data UseRow is Row { id: Int, advance_id: Int, invoice_id: Int, amount: Amount, withheld: Amount }
data AdvanceRow is Row { id: Int, whole: Prepaid }
data ChargeRow is Row { invoice_id: Int, charge: Charge }
data CreditRow is Row { invoice_id: Int, credit: Credit }

// Returns the invoices whose parts of advances have changed.
fn split_advances(edit tx: Tx, books: Books) -> List<Int> {
  rows = tx.all<UseRow>("""
    select id, advance_id, invoice_id, cash + withheld as amount, withheld
    from {books.advance_uses()} order by id
    """)
  if rows.is_empty() { return [] }

  advances = tx.all<AdvanceRow>("""
    select id, cash, withheld from {books.payments()} where invoice_id is null order by id
    """)
  invoice_ids = Set.of(rows.map(row => row.invoice_id)).keys()
  (advance_at, invoice_at) = (positions(advances.map(row => row.id)), positions(invoice_ids))
  wanted = splits.split(
    advances.map(row => row.whole),
    taxes_for_advances(edit tx, books, invoice_ids),
    rows.map(row => Use {
      advance: advance_at[row.advance_id],
      invoice: invoice_at[row.invoice_id],
      amount: row.amount,
    }),
  )

  var changed = List<Int>()
  for at, Split { use, withheld } in wanted {
    if withheld == rows[at].withheld { continue }
    changed.push(rows[at].invoice_id)
    tx.must_change("""
      update {books.advance_uses()} set cash = {use.amount - withheld}, withheld = {withheld}
      where id = {rows[at].id}
      """)
  }

  changed
}

fn positions(ids: [Int]) -> Map<Int, Size> {
  Map.of_pairs(List.filled_by(ids.size, at => (ids[at], at)))
}

// A credit note counts only if it was there when an advance was last set against its invoice. A
// later one would push tax onto other invoices, whose payments may have withheld their own by then.
fn taxes_for_advances(edit tx: Tx, books: Books, invoice_ids: [Int]) -> List<Rupees> {
  charges = tx.all<ChargeRow>("""
    select invoice_id, amount, gst, percent from {books.invoice_lines()}
    where invoice_id = any({invoice_ids})
    """)
  credits = tx.all<CreditRow>("""
    select invoice_id, issued_on, credit_note.amount, credit_note.gst, percent
    from {books.credit_notes()} join {books.invoice_lines()} using (invoice_id, line)
    where credit_note.id <= (
      select max(last_credit_note) from {books.advance_uses()}
      where advance_use.invoice_id = credit_note.invoice_id)
    """)

  var bills = Map.of(invoice_ids, id => (id, Bill { charges: [] }))
  for row in charges { bills[row.invoice_id].charges.push(row.charge) }
  for row in credits { bills[row.invoice_id].credits.push(row.credit) }
  invoice_ids.map(id => bills[id].tax_due())
}

// ## Invoices

// Reads all that an invoice's balance depends on.
fn bill(edit tx: Tx, books: Books, invoice_id: Int) -> Bill {
  Bill {
    charges: tx.all<Charge>("""
      select amount, gst, percent from {books.invoice_lines()} where invoice_id = {invoice_id}
      """),
    advances: tx.all<Prepaid>("""
      select cash, withheld from {books.advance_uses()} where invoice_id = {invoice_id}
      """),
    credits: tx.all<Credit>("""
      select issued_on, credit_note.amount, credit_note.gst, percent
      from {books.credit_notes()} join {books.invoice_lines()} using (invoice_id, line)
      where invoice_id = {invoice_id}
      """),
    payments: tx.all<Payment>("""
      select payment.id, received_on, cash, stated
      from {books.payments()} join {books.receipts()} on receipt.id = payment.receipt_id
      where invoice_id = {invoice_id} order by received_on, reference
      """),
  }
}

fn settle_invoice(edit tx: Tx, books: Books, id: Int) {
  documents = bill(edit tx, books, id)
  settled = settlement.settle(documents) catch Overpaid(_) {
    fail error.conflict("That would pay more than the invoice's total.", code: "overpaid")
  }

  balance = settled.balance
  tx.must_change("""
    update {books.invoices()}
    set tax = {settlement.tax_on(documents.charges)}, cash = {balance.cash}, withheld = {balance.withheld},
      credits = {balance.credits}, open = {balance.open}, tax_to_come = {balance.tax_to_come}
    where id = {id}
    """)

  for at, payment in documents.payments {
    withheld = settled.withheld_by_payment[at]
    tx.execute("""
      update {books.payments()} set withheld = {withheld}
      where id = {payment.id} and withheld <> {withheld}
      """)
  }
}
