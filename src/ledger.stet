// Keeps balances and matches in step with the documents.
import error
import server/db { Db, Tx }
import ./access { Books }
import ./settlement { Bill, Charge, Credit, Overpaid, Payment, Prepaid }
import ./support

// The books have been matched again, and nothing has been written since.
pub spec fn is_up_to_date() -> Bool {
  support.rematch returned _ and after support.rematch returned _ { Db.write never called }
}

// Every change to a customer's documents ends with this, and names the invoices that it touched.
pub fn bring_up_to_date(edit tx: Tx, books: Books, invoice_ids: [Int]) {
  for id in invoice_ids { settle_invoice(edit tx, books, id) }
  support.rematch(edit tx, books)
}

// Reads all that an invoice's balance depends on.
pub fn bill(edit tx: Tx, books: Books, invoice_id: Int) -> Bill {
  Bill {
    charges: tx.all<Charge>("""
      select amount, gst, percent from {books.invoice_lines()} where invoice_id = {invoice_id}
      """),
    advances: tx.all<Prepaid>("""
      select cash, withheld from {books.advance_uses()} where invoice_id = {invoice_id}
      """),
    credits: tx.all<Credit>("""
      select issued_on, credit_note.amount, credit_note.gst, percent
      from {books.credit_notes()} join {books.invoice_lines()} using (invoice_id, line)
      where invoice_id = {invoice_id}
      """),
    payments: tx.all<Payment>("""
      select payment.id, received_on, cash, stated
      from {books.payments()} join {books.receipts()} on receipt.id = payment.receipt_id
      where invoice_id = {invoice_id} order by received_on, reference
      """),
  }
}

fn settle_invoice(edit tx: Tx, books: Books, id: Int) {
  documents = bill(edit tx, books, id)
  settled = settlement.settle(documents) catch Overpaid(_) {
    fail error.conflict("That would pay more than the invoice's total.", code: "overpaid")
  }

  balance = settled.balance
  tx.must_change("""
    update {books.invoices()}
    set tax = {settlement.tax_on(documents.charges)}, cash = {balance.cash}, withheld = {balance.withheld},
      credits = {balance.credits}, open = {balance.open}, tax_to_come = {balance.tax_to_come}
    where id = {id}
    """)

  for at, payment in documents.payments {
    withheld = settled.withheld_by_payment[at]
    tx.execute("""
      update {books.payments()} set withheld = {withheld}
      where id = {payment.id} and withheld <> {withheld}
      """)
  }
}
