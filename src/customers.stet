// The customers who withhold tax, each with the account manager who looks after them.
import error
import json { Json }
import sql { Row }
import server/db { Page, Tx }
import server/http { Created }
import server/owned
import server/row
import server/verbs { Verbs }
import ./access { Accountant, Books, Colleague, Keeper, Reader }
import ./ledger
import ./values { DeductsOn }

pub fn add_routes(edit router: http.Router<Text>) {
  router.change("POST /customers", add_customer)
  router.query("GET /customers", list_customers)
  router.query("GET /customers/:customer", show_customer)
}

// This can match the customer's books again, so it needs the same limits as their documents.
pub fn add_change_route(edit router: http.Router<Text>) {
  router.change("PATCH /customers/:customer", change_customer)
}

type Name = Text where 1 <= it.char_count() <= 200

// The tax deduction account number, under which a customer files their statements.
type Tan = Text where is_tan(it), "must be four capital letters, five digits and a capital letter"

fn is_tan(text: Str) -> Bool {
  bytes = text.bytes
  bytes.size == 10
    and bytes[..4].all(byte => byte is 'A'..='Z')
    and bytes[4..9].all(byte => byte.is_digit())
    and bytes[9] is 'A'..='Z'
}

expect is_tan("MUMA12345B")
expect not is_tan(each("", "MUMA12345", "MUM112345B", "MUMAB2345B", "MUMA123456", "MUMA12345BB"))

data Details is Json, Row {
  name: Name,
  tan: Tan,
  manager_id: Int? = none,
  deducts_on: DeductsOn = :booking,
}

data Customer is Json, Row {
  id: Int,
  name: Text,
  tan: Text,
  manager_id: Int?,
  deducts_on: DeductsOn,
}

fn check_manager(edit tx: Tx, details: Details) {
  if details.manager_id is some(id) and not access.is_manager(edit tx, id) {
    fail error.bad_request("No account manager has that id.", code: "unknown_manager")
  }
}

fn add_customer(accountant: Accountant, edit tx: Tx, new: Details) -> Created<Customer> {
  check_manager(edit tx, new)
  added = tx.execute_one<Customer>("""
    insert into {accountant.customers()} (name, tan, manager_id, deducts_on)
    values ({new.name}, {new.tan}, {new.manager_id}, {new.deducts_on})
    on conflict (tan) do nothing returning *
    """)
    else fail error.conflict("A customer already has that TAN.", code: "duplicate")

  Created(added)
}

fn list_customers(colleague: Colleague, edit tx: Tx, paging: owned.Wanted<100>) -> Page<Customer> {
  tx.page<Customer>(colleague.customers(), "id", paging.page())
}

fn show_customer(reader: Reader, edit tx: Tx) -> Customer { customer(edit tx, reader.books) }

fn customer(edit tx: Tx, books: Books) -> Customer {
  row.required(tx.one<Customer>("select * from {books.customer()}"))
}

fn change_customer(keeper: Keeper, edit tx: Tx, patch: http.Patch<Details>) -> Customer {
  claim if succeeds {
    ledger.is_up_to_date()
      or (last details returned was
        and last http.Patch<Details>.applied_to returned now
        and was.deducts_on == now.deducts_on)
  }

  books = keeper.books
  current = details(edit tx, books)
  new = patch.applied_to(current)
  check_manager(edit tx, new)
  tx.must_change("""
    update {books.customer()}
    set name = {new.name}, tan = {new.tan}, manager_id = {new.manager_id}, deducts_on = {new.deducts_on}
    where id = {books.customer_id}
    """)
  if new.deducts_on != current.deducts_on { ledger.bring_up_to_date(edit tx, books, []) }
  customer(edit tx, books)
}

fn details(edit tx: Tx, books: Books) -> Details {
  row.required(tx.one<Details>("select * from {books.customer()}"))
}
