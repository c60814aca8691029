// Reads a customer's books back through the API. Ids are left out, since they follow the order of
// entry.
import json { Json }
import server/scenarios { Reply }
import ./harness { Customer }
import ./values { Rupees }

pub data Paid is Json { reference: Text, cash: Rupees, withheld: Rupees }

pub data Invoice is Json {
  cash: Rupees,
  withheld: Rupees,
  credits: Rupees,
  open: Rupees,
  tax_to_come: Rupees,
  advances: List<Paid>,
  payments: List<Paid>,
}

pub data Deduction is Json {
  reference: Text,
  invoice: Text?,
  deducted_on: Text,
  year: Text,
  withheld: Rupees,
  documented: Rupees,
  unsupported: Rupees,
  status: Text,
}

pub data Support is Json { reference: Text, invoice: Text?, amount: Rupees, basis: Text }
pub data Line is Json { tax: Rupees, supports: List<Support>, unmatched: Rupees }
pub data Statement is Json { revision: Int, is_current: Bool, lines: List<Line> }

pub data Totals is Json {
  withheld: Rupees,
  documented: Rupees,
  documented_in_other_years: Rupees,
  unsupported: Rupees,
  reported: Rupees,
  unmatched: Rupees,
}

fn in_short(amount: Rupees) -> Text { amount.text().without_trailing_zeros() }

pub fn Support.text(self) -> Text {
  paid = if @invoice is some(number) { "{@reference} for {number}" } else { @reference }
  "{paid}: {in_short(@amount)} {@basis}"
}

pub fn Totals.text(self) -> Text {
  [@withheld, @documented, @documented_in_other_years, @unsupported, @reported, @unmatched]
    .map(amount => in_short(amount))
    .join(" ")
}

pub fn decoded<T: Json + Owned>(reply: Reply, at: Str) -> T { json.decode<T>(reply.json_at(at)) }

pub fn invoice(customer: Customer, id: Int) -> Invoice {
  json.decode<Invoice>(customer.get("/invoices/{id}").body)
}

pub fn statement(customer: Customer, id: Int) -> Statement {
  json.decode<Statement>(customer.get("/statements/{id}").body)
}

// The API lists one day's deductions by their ids, so this sorts them.
pub fn deductions(customer: Customer) -> List<Deduction> {
  decoded<List<Deduction>>(customer.get("/deductions"), "items")
    .sorted_by(each => (each.reference[..], each.invoice else ""))
}

pub fn totals_in(page: Reply) -> List<Totals> { decoded<List<Totals>>(page, "items") }

// These add up all customers.
pub fn years(customer: Customer, by: Str) -> List<Totals> {
  totals_in(customer.accountant.get("/years?by={by}"))
}

// Returns none if the year doesn't list the customer.
pub fn totals(customer: Customer, year: Str, by: Str?) -> Totals? {
  query = if by is some(view) { "?by={view}" } else { "" }
  page = customer.accountant.get("/years/{year}{query}")
  for at, row in totals_in(page) {
    if page.int_at("items.{at}.customer_id") == customer.id { return row }
  }

  none
}
