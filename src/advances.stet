// Sets advances against the invoices that they were paid for.
import error
import json { Json }
import sql { Row }
import time { Date }
import server/db { Page, Tx }
import server/http { Created }
import server/owned
import server/row
import server/verbs { Verbs }
import ./access { Books, Keeper, Reader }
import ./invoices { Invoice }
import ./ledger
import ./values { Amount, Code, Rupees }

pub fn add_routes(edit router: http.Router<Text>) {
  router.query("GET /customers/:customer/advances", list_advances)
  router.change("POST /customers/:customer/invoices/:id/advances", use_advance)
  router.change("DELETE /customers/:customer/invoices/:id/advances/:advance", release_advance)
}

data Advance is Json, Row {
  id: Int,
  reference: Text,
  received_on: Date,
  cash: Rupees,
  withheld: Rupees,
  unused_cash: Amount,
  unused_withheld: Amount,
}

fn advances(books: Books) -> sql.Rows<Advance> {
  """
    select payment.id, reference, received_on, payment.cash, payment.withheld,
      payment.cash - coalesce(sum(advance_use.cash), 0) as unused_cash,
      payment.withheld - coalesce(sum(advance_use.withheld), 0) as unused_withheld
    from {books.payments()}
      join {books.receipts()} on receipt.id = payment.receipt_id
      left join {books.advance_uses()} on advance_use.advance_id = payment.id
    where payment.invoice_id is null
    group by payment.id, reference, received_on, payment.cash, payment.withheld
    """
}

fn list_advances(reader: Reader, edit tx: Tx, paging: owned.Wanted<100>) -> Page<Advance> {
  tx.page<Advance>(advances(reader.books), "id", paging.page())
}

// `amount` counts both the advance's cash and its tax.
data NewUse is Json { reference: Code, amount: Amount }

fn use_advance(keeper: Keeper, edit tx: Tx, id: Int, new: NewUse) -> Created<Invoice> {
  claim if succeeds { ledger.is_up_to_date() }

  books = keeper.books
  invoices.check_exists(edit tx, books, id)
  error.check(new.amount > 0, "The amount can't be nothing.")

  advance = tx.one<Advance>(
    "select * from {advances(books)} advance where reference = {new.reference}"
  )
    else fail error.bad_request(
      "The customer has no advance of that reference.",
      code: "unknown_advance",
    )

  if new.amount > advance.unused_cash + advance.unused_withheld {
    fail error.conflict("That's more than is left of the advance.", code: "advance_used_up")
  }

  last_credit_note = row.required(tx.one<Int>("""
    select coalesce(max(id), 0) from {books.credit_notes()} where invoice_id = {id}
    """))

  // It's all cash until the ledger splits it.
  added = tx.execute_and_count("""
    insert into {books.advance_uses()}
      (customer_id, invoice_id, advance_id, cash, withheld, last_credit_note)
    values ({books.customer_id}, {id}, {advance.id}, {new.amount}, 0, {last_credit_note})
    on conflict (invoice_id, advance_id) do nothing
    """)
  if added == 0 {
    fail error.conflict("The invoice already uses that advance.", code: "duplicate")
  }

  ledger.bring_up_to_date(edit tx, books, [id])
  Created(invoices.view(edit tx, books, id))
}

fn release_advance(keeper: Keeper, edit tx: Tx, id: Int, advance: Int) {
  claim if succeeds { ledger.is_up_to_date() }

  books = keeper.books
  invoices.check_exists(edit tx, books, id)
  tx.must_change(
    "delete from {books.advance_uses()} where invoice_id = {id} and advance_id = {advance}"
  )
  ledger.bring_up_to_date(edit tx, books, [id])
}
