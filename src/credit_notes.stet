// Credit notes, each of which takes something off one line of an invoice.
import error
import json { Json }
import sql { Row }
import server/db { Tx }
import server/http { Created }
import server/verbs { Verbs }
import ./access { Keeper }
import ./invoices { Invoice }
import ./ledger
import ./values { Amount, Code, Day, Rupees }

pub fn add_routes(edit router: http.Router<Text>) {
  router.change("POST /customers/:customer/invoices/:id/credit-notes", add_credit_note)
  router.change("DELETE /customers/:customer/invoices/:id/credit-notes/:note", remove_credit_note)
}

data NewCreditNote is Json {
  number: Code,
  issued_on: Day,
  line: Int,
  amount: Amount,
  gst: Amount = 0,
}

data Uncredited is Row { amount: Rupees, gst: Rupees }

fn add_credit_note(keeper: Keeper, edit tx: Tx, id: Int, new: NewCreditNote) -> Created<Invoice> {
  claim if succeeds { ledger.is_up_to_date() }

  books = keeper.books
  invoices.check_exists(edit tx, books, id)
  error.check(new.amount + new.gst > 0, "A credit note can't be for nothing.")

  left = tx.one<Uncredited>("""
    select invoice_line.amount - coalesce(sum(credit_note.amount), 0) as amount,
      invoice_line.gst - coalesce(sum(credit_note.gst), 0) as gst
    from {books.invoice_lines()} left join {books.credit_notes()} using (invoice_id, line)
    where invoice_id = {id} and line = {new.line}
    group by invoice_line.amount, invoice_line.gst
    """)
    else fail error.bad_request("The invoice has no such line.", code: "unknown_line")

  added = tx.execute_and_count("""
    insert into {books.credit_notes()} (customer_id, invoice_id, line, number, issued_on, amount, gst)
    values ({books.customer_id}, {id}, {new.line}, {new.number}, {new.issued_on}, {new.amount}, {new.gst})
    on conflict (customer_id, number) do nothing
    """)
  if added == 0 {
    fail error.conflict("A credit note already has that number.", code: "duplicate")
  }

  if new.amount > left.amount or new.gst > left.gst {
    fail error.conflict("That would credit more than the line charges.", code: "over_credited")
  }

  ledger.bring_up_to_date(edit tx, books, [id])
  Created(invoices.view(edit tx, books, id))
}

fn remove_credit_note(keeper: Keeper, edit tx: Tx, id: Int, note: Int) {
  claim if succeeds { ledger.is_up_to_date() }

  books = keeper.books
  invoices.check_exists(edit tx, books, id)
  tx.must_change("delete from {books.credit_notes()} where invoice_id = {id} and id = {note}")
  ledger.bring_up_to_date(edit tx, books, [id])
}
