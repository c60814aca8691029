// What account managers see: each customer's deductions, and how much of them is unsupported.
import json { Json }
import sql { Row }
import time { Date }
import server/db { Page, Tx }
import server/http
import server/owned
import server/verbs { Verbs }
import ./access { Colleague, Reader }
import ./quarters { FinancialYear }
import ./values { Rupees }

pub fn add_routes(edit router: http.Router<Text>) {
  router.query("GET /unsupported", list_customers_to_chase)
  router.query("GET /customers/:customer/deductions", list_deductions)
}

// An unsupported deduction is `unreported` once there's a statement for the quarter of its receipt.
pub type Status = documented | unreported | no_statement
pub Status is Json
pub Status is Row

// The tax that one payment withheld. An advance has no invoice.
pub data Deduction is Json, Row {
  id: Int,
  customer_id: Int,
  reference: Text,
  received_on: Date,
  deducted_on: Date,
  year: FinancialYear,
  quarter: Int,
  invoice: Text?,
  withheld: Rupees,
  documented: Rupees,
  unsupported: Rupees,
  status: Status,
}

pub fn seen_by(colleague: Colleague) -> sql.Rows<Deduction> {
  """
    select payment.id, payment.customer_id, reference, received_on, year, quarter,
      case deducts_on when 'payment' then received_on else least(issued_on, received_on) end
        as deducted_on,
      number as invoice, payment.withheld, documented, payment.withheld - documented as unsupported,
      case
        when documented = payment.withheld then 'documented'
        when exists (
          select from {colleague.statements()}
          where statement.customer_id = receipt.customer_id
            and statement.year = receipt.year and statement.quarter = receipt.quarter
        ) then 'unreported'
        else 'no_statement'
      end as status
    from {colleague.payments()}
      join {colleague.customers()} on customer.id = payment.customer_id
      join {colleague.receipts()}
        on receipt.id = payment.receipt_id and receipt.customer_id = payment.customer_id
      left join {colleague.invoices()}
        on invoice.id = payment.invoice_id and invoice.customer_id = payment.customer_id
      cross join lateral (
        select coalesce(sum(amount), 0) as documented from {colleague.supports()}
        where support.payment_id = payment.id) supported
    where payment.withheld > 0
    """
}

data Filter is http.Query { year: FinancialYear? = none, only_unsupported: Bool = false }

fn list_deductions(
  reader: Reader,
  edit tx: Tx,
  filter: Filter,
  paging: owned.Wanted<100>,
) -> Page<Deduction> {
  var rows = seen_by(reader.colleague).where("customer_id = {reader.books.customer_id}")
  if filter.year is some(year) { rows = rows.where("year = {year}") }
  if filter.only_unsupported { rows = rows.where("unsupported > 0") }
  tx.page<Deduction>(rows, "received_on, id", paging.page())
}

data ToChase is Json, Row {
  customer_id: Int,
  name: Text,
  tan: Text,
  deductions: Int,
  unsupported: Rupees,
  unreported: Rupees,  // the part of that whose quarter already has a statement
}

fn list_customers_to_chase(
  colleague: Colleague,
  edit tx: Tx,
  paging: owned.Wanted<100>,
) -> Page<ToChase> {
  rows: sql.Rows<ToChase> = """
    select customer_id, name, tan, count(*) as deductions, sum(unsupported) as unsupported,
      coalesce(sum(unsupported) filter (where status = 'unreported'), 0) as unreported
    from {seen_by(colleague)} deduction join {colleague.customers()} on customer.id = customer_id
    where unsupported > 0
    group by customer_id, name, tan
    """

  tx.page<ToChase>(rows, "customer_id", paging.page())
}
