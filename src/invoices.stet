// Invoices and their lines. Each line keeps the rate that was in force on the invoice's date.
import error
import format
import json { Json }
import sql { Row }
import time { Date }
import server/db { Page, Tx }
import server/http { Created }
import server/owned
import server/verbs { Verbs }
import ./access { Books, Keeper, Reader }
import ./ledger
import ./rates
import ./settlement { Charge }
import ./values { Amount, Code, Day, Percent, Rupees }

pub fn add_routes(edit router: http.Router<Text>) {
  router.change("POST /customers/:customer/invoices", add_invoice)
  router.query("GET /customers/:customer/invoices", list_invoices)
  router.query("GET /customers/:customer/invoices/:id", show_invoice)
  router.change("DELETE /customers/:customer/invoices/:id", remove_invoice)
  router.change("POST /customers/:customer/invoices/:id/refresh-rates", refresh_rates)
}

type Description = Text where 1 <= it.char_count() <= 500

// Nothing is withheld from a line that has no section.
data NewLine { description: Description, section: Code? = none, amount: Amount, gst: Amount = 0 }
type NewLines = List<NewLine> where 1 <= it.size <= 1000
data NewInvoice is Json { number: Code, issued_on: Day, lines: NewLines }

pub data Line is Json, Row {
  line: Int,
  description: Text,
  section: Text?,
  percent: Percent,
  amount: Amount,
  gst: Amount,
}

data LineRow is Row { customer_id: Int, invoice_id: Int, line: Line }

pub data Summary is Json, Row {
  id: Int,
  number: Text,
  issued_on: Date,
  total: Rupees,
  tax: Rupees,
  cash: Rupees,
  withheld: Rupees,
  credits: Rupees,
  open: Rupees,
  tax_to_come: Rupees,
}

pub data CreditNote is Json, Row {
  id: Int,
  number: Text,
  issued_on: Date,
  line: Int,
  amount: Rupees,
  gst: Rupees,
}

// A payment, or the part of an advance that the invoice uses.
pub data Paid is Json, Row {
  id: Int,
  reference: Text,
  received_on: Date,
  cash: Rupees,
  withheld: Rupees,
}

pub data Invoice is Json {
  summary: format.Flat<Summary>,
  lines: List<Line>,
  advances: List<Paid>,
  payments: List<Paid>,
  credit_notes: List<CreditNote>,
}

fn add_invoice(keeper: Keeper, edit tx: Tx, new: NewInvoice) -> Created<Invoice> {
  claim if succeeds { ledger.is_up_to_date() }

  books = keeper.books
  table_of_rates = rates.load(edit tx, books)
  var lines = List<Line>()
  for at, NewLine { description, section, amount, gst } in new.lines {
    percent = table_of_rates.percent(section, new.issued_on)
    lines.push(Line { line: at + 1, description, section, percent, amount, gst })
  }

  charges = lines.map(line => Charge { amount: line.amount, gst: line.gst, percent: line.percent })
  total = Amount.of(settlement.total_of(charges))
    else fail error.bad_request("The invoice's total is too large.")

  id = tx.execute_one<Int>("""
    insert into {books.invoices()} (customer_id, number, issued_on, total, open, tax, tax_to_come)
    values ({books.customer_id}, {new.number}, {new.issued_on}, {total}, {total}, 0, 0)
    on conflict (customer_id, number) do nothing returning id
    """)
    else fail error.conflict("An invoice already has that number.", code: "duplicate")

  rows = lines.map(line => LineRow { customer_id: books.customer_id, invoice_id: id, line })
  _ = tx.insert_all(books.invoice_lines(), rows)
  ledger.bring_up_to_date(edit tx, books, [id])
  Created(view(edit tx, books, id))
}

data Filter is http.Query { number: Code? = none, only_open: Bool = false }

fn list_invoices(
  reader: Reader,
  edit tx: Tx,
  filter: Filter,
  paging: owned.Wanted<100>,
) -> Page<Summary> {
  var rows = reader.books.invoices()
  if filter.number is some(number) { rows = rows.where("number = {number}") }
  if filter.only_open { rows = rows.where("open <> 0") }
  tx.page<Summary>(rows, "id", paging.page())
}

fn show_invoice(reader: Reader, edit tx: Tx, id: Int) -> Invoice { view(edit tx, reader.books, id) }

fn remove_invoice(keeper: Keeper, edit tx: Tx, id: Int) {
  claim if succeeds { ledger.is_up_to_date() }

  books = keeper.books
  invoice = view(edit tx, books, id)
  if invoice.advances.size + invoice.payments.size + invoice.credit_notes.size > 0 {
    fail error.conflict("Remove its payments, advances and credit notes first.", code: "in_use")
  }

  tx.must_change("delete from {books.invoices()} where id = {id}")
  ledger.bring_up_to_date(edit tx, books, [])
}

// A change to the table of rates reaches an invoice that's already entered only through this.
fn refresh_rates(keeper: Keeper, edit tx: Tx, id: Int) -> Invoice {
  claim if succeeds { ledger.is_up_to_date() }

  books = keeper.books
  (invoice, table_of_rates) = (view(edit tx, books, id), rates.load(edit tx, books))
  for line in invoice.lines {
    percent = table_of_rates.percent(line.section, invoice.summary.value.issued_on)
    tx.must_change("""
      update {books.invoice_lines()} set percent = {percent}
      where invoice_id = {id} and line = {line.line}
      """)
  }

  ledger.bring_up_to_date(edit tx, books, [id])
  view(edit tx, books, id)
}

pub fn view(edit tx: Tx, books: Books, id: Int) -> Invoice {
  Invoice {
    summary: format.Flat(error.found(tx.find<Summary>(books.invoices(), id))),
    lines: tx.all<Line>(
      "select * from {books.invoice_lines()} where invoice_id = {id} order by line"
    ),
    advances: tx.all<Paid>("""
      select payment.id, reference, received_on, advance_use.cash, advance_use.withheld
      from {books.advance_uses()}
        join {books.payments()} on payment.id = advance_use.advance_id
        join {books.receipts()} on receipt.id = payment.receipt_id
      where advance_use.invoice_id = {id} order by advance_use.id
      """),
    payments: tx.all<Paid>("""
      select payment.id, reference, received_on, cash, withheld
      from {books.payments()} join {books.receipts()} on receipt.id = payment.receipt_id
      where invoice_id = {id} order by received_on, reference
      """),
    credit_notes: tx.all<CreditNote>(
      "select * from {books.credit_notes()} where invoice_id = {id} order by id"
    ),
  }
}

pub fn id_of(edit tx: Tx, books: Books, number: Str) -> Int {
  tx.one<Int>("select id from {books.invoices()} where number = {number}")
    else fail error.bad_request(
      "The customer has no invoice of that number.",
      code: "unknown_invoice",
    )
}

pub fn check_exists(edit tx: Tx, books: Books, id: Int) {
  _ = error.found(tx.one<Int>("select id from {books.invoices()} where id = {id}"))
}
