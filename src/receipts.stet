// Money that a customer has sent. One receipt may pay several invoices, and hold an advance.
import error
import format
import json { Json }
import sql { Row }
import time { Date }
import server/db { Page, Tx }
import server/http { Created }
import server/owned
import server/verbs { Verbs }
import ./access { Books, Keeper, Reader }
import ./invoices
import ./ledger
import ./quarters { Quarter }
import ./rates
import ./settlement { Bill, Charge, Overpaid }
import ./values { Amount, Code, Day, Rupees }

pub fn add_routes(edit router: http.Router<Text>) {
  router.change("POST /customers/:customer/receipts", add_receipt)
  router.query("GET /customers/:customer/receipts", list_receipts)
  router.query("GET /customers/:customer/receipts/:id", show_receipt)
  router.change("DELETE /customers/:customer/receipts/:id", remove_receipt)
}

// `stated` is what the customer's remittance advice says was withheld, if it says.
data NewPayment { invoice: Code, cash: Amount, stated: Amount? = none }
type NewPayments = List<NewPayment> where it.size <= 1000

// `amount` and `gst` are what the advance is for, before any tax is withheld.
data NewAdvance {
  section: Code? = none,
  amount: Amount,
  gst: Amount = 0,
  cash: Amount,
  stated: Amount? = none,
}

data NewReceipt is Json {
  reference: Code,
  received_on: Day,
  payments: NewPayments = [],
  advance: NewAdvance? = none,
}

data Summary is Json, Row {
  id: Int,
  reference: Text,
  received_on: Date,
  quarter: format.Flat<Quarter>,
}

data Payment is Json, Row { invoice: Text, cash: Rupees, stated: Rupees?, withheld: Rupees }
data Advance is Json, Row { cash: Rupees, stated: Rupees?, withheld: Rupees }
data Receipt is Json { summary: format.Flat<Summary>, payments: List<Payment>, advance: Advance? }

fn add_receipt(keeper: Keeper, edit tx: Tx, new: NewReceipt) -> Created<Receipt> {
  claim if succeeds { ledger.is_up_to_date() }

  books = keeper.books
  error.check(
    not new.payments.is_empty() or new.advance is not none,
    "A receipt needs a payment or an advance.",
  )

  Quarter { year, quarter } = quarters.containing(new.received_on)
  id = tx.execute_one<Int>("""
    insert into {books.receipts()} (customer_id, reference, received_on, year, quarter)
    values ({books.customer_id}, {new.reference}, {new.received_on}, {year}, {quarter})
    on conflict (customer_id, reference) do nothing returning id
    """)
    else fail error.conflict("A receipt already has that reference.", code: "duplicate")

  var paid = Set<Int>()
  for payment in new.payments {
    check_not_empty(payment.cash, payment.stated)
    invoice_id = invoices.id_of(edit tx, books, payment.invoice)
    error.check(not paid.has(invoice_id), "A receipt can name an invoice only once.")
    paid.add(invoice_id)
    tx.execute("""
      insert into {books.payments()} (customer_id, receipt_id, invoice_id, cash, stated)
      values ({books.customer_id}, {id}, {invoice_id}, {payment.cash}, {payment.stated})
      """)
  }

  if new.advance is some(advance) {
    check_not_empty(advance.cash, advance.stated)
    withheld = withheld_on(advance, new.received_on, rates.load(edit tx, books))
    tx.execute("""
      insert into {books.payments()} (customer_id, receipt_id, cash, stated, withheld)
      values ({books.customer_id}, {id}, {advance.cash}, {advance.stated}, {withheld})
      """)
  }

  ledger.bring_up_to_date(edit tx, books, paid.keys())
  Created(view(edit tx, books, id))
}

// An advance is split as if it paid an invoice of one line, though no underpayment is owed on it.
fn withheld_on(advance: NewAdvance, received_on: Date, table_of_rates: rates.RateTable) -> Rupees {
  percent = table_of_rates.percent(advance.section, received_on)
  bill = Bill {
    charges: [Charge { amount: advance.amount, gst: advance.gst, percent }],
    payments: [settlement.Payment { received_on, cash: advance.cash, stated: advance.stated }],
  }

  settled = settlement.settle(bill) catch Overpaid(_) {
    fail error.bad_request("An advance's cash can't be more than its amount and GST.")
  }

  settled.balance.withheld
}

// Otherwise a payment of nothing would be taken to have withheld the whole tax.
fn check_not_empty(cash: Amount, stated: Amount?) {
  error.check(cash > 0 or (stated is some(tax) and tax > 0), "A payment needs cash or stated tax.")
}

data Filter is http.Query { reference: Code? = none }

fn list_receipts(
  reader: Reader,
  edit tx: Tx,
  filter: Filter,
  paging: owned.Wanted<100>,
) -> Page<Summary> {
  var rows = reader.books.receipts()
  if filter.reference is some(reference) { rows = rows.where("reference = {reference}") }
  tx.page<Summary>(rows, "id", paging.page())
}

fn show_receipt(reader: Reader, edit tx: Tx, id: Int) -> Receipt { view(edit tx, reader.books, id) }

fn remove_receipt(keeper: Keeper, edit tx: Tx, id: Int) {
  claim if succeeds { ledger.is_up_to_date() }

  books = keeper.books
  uses = tx.all<Int>("""
    select advance_use.id
    from {books.advance_uses()} join {books.payments()} on payment.id = advance_use.advance_id
    where receipt_id = {id}
    """)
  if not uses.is_empty() {
    fail error.conflict("Take its advance off the invoices that use it first.", code: "in_use")
  }

  paid = tx.all<Int>("""
    select invoice_id from {books.payments()} where receipt_id = {id} and invoice_id is not null
    """)
  tx.must_change("delete from {books.receipts()} where id = {id}")
  ledger.bring_up_to_date(edit tx, books, paid)
}

fn view(edit tx: Tx, books: Books, id: Int) -> Receipt {
  summary = error.found(tx.find<Summary>(books.receipts(), id))
  payments = tx.all<Payment>("""
    select invoice.number as invoice, payment.cash, stated, payment.withheld
    from {books.payments()} join {books.invoices()} on invoice.id = payment.invoice_id
    where receipt_id = {id} order by payment.id
    """)
  advance = tx.one<Advance>("""
    select cash, stated, withheld from {books.payments()}
    where receipt_id = {id} and invoice_id is null
    """)

  Receipt { summary: format.Flat(summary), payments, advance }
}
