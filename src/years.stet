// What the controller sees: how much of each financial year's withholding is documented.
import format
import json { Json }
import sql { Row }
import server/db { Page, Tx }
import server/http
import server/owned
import server/verbs { Verbs }
import ./access { Colleague, Finance }
import ./quarters { FinancialYear }
import ./values { Rupees }

pub fn add_routes(edit router: http.Router<Text>) {
  router.query("GET /years", list_years)
  router.query("GET /years/:year", list_customers)
}

// The first four are about the year's receipts, and the last two about its current statements.
data Totals {
  withheld: Rupees,
  documented: Rupees,
  documented_in_other_years: Rupees,  // the part that another year's statements document
  unsupported: Rupees,
  reported: Rupees,
  unmatched: Rupees,
}

data Entry is Row { customer_id: Int, year: FinancialYear, totals: Totals }

// Each deduction and each line is an entry, and each support takes its amount off both.
fn entries(colleague: Colleague) -> sql.Rows<Entry> {
  """
    select payment.customer_id, year, withheld, 0 as documented, 0 as documented_in_other_years,
      withheld as unsupported, 0 as reported, 0 as unmatched
    from {colleague.payments()} join {colleague.receipts()} on receipt.id = payment.receipt_id
    where withheld > 0
    union all
    select support.customer_id, receipt.year, 0, amount,
      case when statement.year = receipt.year then 0 else amount end, -amount, 0, 0
    from {colleague.supports()}
      join {colleague.payments()} on payment.id = support.payment_id
      join {colleague.receipts()} on receipt.id = payment.receipt_id
      join {colleague.statements()} on statement.id = support.statement_id
    union all
    select statement.customer_id, year, 0, 0, 0, 0, tax, tax
    from {colleague.statement_lines()} join {colleague.statements()} on statement.id = statement_id
    where is_current
    union all
    select statement.customer_id, year, 0, 0, 0, 0, 0, -amount
    from {colleague.supports()} join {colleague.statements()} on statement.id = statement_id
    """
}

const sums: Sql = """
  sum(withheld) as withheld, sum(documented) as documented,
  sum(documented_in_other_years) as documented_in_other_years, sum(unsupported) as unsupported,
  sum(reported) as reported, sum(unmatched) as unmatched
  """

data Year is Json, Row { year: FinancialYear, totals: format.Flat<Totals> }

fn list_years(finance: Finance, edit tx: Tx, paging: owned.Wanted<100>) -> Page<Year> {
  rows: sql.Rows<Year> = "select year, {sums} from {entries(finance.colleague)} entry group by year"
  tx.page<Year>(rows, "year", paging.page())
}

data Customer is Json, Row { customer_id: Int, name: Text, tan: Text, totals: format.Flat<Totals> }

fn list_customers(
  finance: Finance,
  edit tx: Tx,
  year: FinancialYear,
  paging: owned.Wanted<100>,
) -> Page<Customer> {
  colleague = finance.colleague
  rows: sql.Rows<Customer> = """
    select customer_id, name, tan, {sums}
    from {entries(colleague)} entry join {colleague.customers()} on customer.id = customer_id
    where year = {year} group by customer_id, name, tan
    """

  tx.page<Customer>(rows, "customer_id", paging.page())
}
