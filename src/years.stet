// What the controller sees: how much of each financial year's withholding is documented.
import format
import json { Json }
import sql { Row }
import server/db { Page, Tx }
import server/http
import server/owned
import server/verbs { Verbs }
import ./access { Colleague, Finance }
import ./quarters { FinancialYear }
import ./values { Rupees }

pub fn add_routes(edit router: http.Router<Text>) {
  router.query("GET /years", list_years)
  router.query("GET /years/:year", list_customers)
}

// Which document's date says what year tax counts in.
type By = receipt | invoice

data View is http.Query { by: By = :receipt }

// The first four are about the tax that counts in the year, and the last two about its current
// statements.
data Totals {
  withheld: Rupees,
  documented: Rupees,
  documented_in_other_years: Rupees,  // the part that another year's statements document
  unsupported: Rupees,
  reported: Rupees,
  unmatched: Rupees,
}

data Entry is Row { customer_id: Int, year: FinancialYear, totals: Totals }

// All tax and each line is an entry, and each support takes its amount off both.
fn entries(colleague: Colleague, by: By) -> sql.Rows<Entry> {
  (withheld, documented) = match by {
    :receipt => (withheld_by_receipt(colleague), documented_by_receipt(colleague))
    :invoice => (withheld_by_invoice(colleague), documented_by_invoice(colleague))
  }

  """
    select customer_id, year, amount as withheld, 0 as documented, 0 as documented_in_other_years,
      amount as unsupported, 0 as reported, 0 as unmatched
    from {withheld} withheld
    where amount > 0
    union all
    select customer_id, year, 0, amount,
      case when reported_in = year then 0 else amount end, -amount, 0, 0
    from {documented} documented
    union all
    select statement.customer_id, year, 0, 0, 0, 0, tax, tax
    from {colleague.statement_lines()} join {colleague.statements()} on statement.id = statement_id
    where is_current
    union all
    select statement.customer_id, year, 0, 0, 0, 0, 0, -amount
    from {colleague.supports()} join {colleague.statements()} on statement.id = statement_id
    """
}

const sums: Sql = """
  sum(withheld) as withheld, sum(documented) as documented,
  sum(documented_in_other_years) as documented_in_other_years, sum(unsupported) as unsupported,
  sum(reported) as reported, sum(unmatched) as unmatched
  """

data Year is Json, Row { year: FinancialYear, totals: format.Flat<Totals> }

fn list_years(finance: Finance, edit tx: Tx, view: View, paging: owned.Wanted<100>) -> Page<Year> {
  rows: sql.Rows<Year> =
    "select year, {sums} from {entries(finance.colleague, view.by)} entry group by year"
  tx.page<Year>(rows, "year", paging.page())
}

data Customer is Json, Row { customer_id: Int, name: Text, tan: Text, totals: format.Flat<Totals> }

fn list_customers(
  finance: Finance,
  edit tx: Tx,
  year: FinancialYear,
  view: View,
  paging: owned.Wanted<100>,
) -> Page<Customer> {
  colleague = finance.colleague
  rows: sql.Rows<Customer> = """
    select customer_id, name, tan, {sums}
    from {entries(colleague, view.by)} entry join {colleague.customers()} on customer.id = customer_id
    where year = {year} group by customer_id, name, tan
    """

  tx.page<Customer>(rows, "customer_id", paging.page())
}

// ## Which year tax counts in

data Withheld is Row { customer_id: Int, year: FinancialYear, amount: Rupees }

data Documented is Row {
  customer_id: Int,
  year: FinancialYear,
  reported_in: FinancialYear,  // the statement's year
  amount: Rupees,
}

fn withheld_by_receipt(colleague: Colleague) -> sql.Rows<Withheld> {
  """
    select payment.customer_id, year, withheld as amount
    from {colleague.payments()} join {colleague.receipts()} on receipt.id = payment.receipt_id
    """
}

fn documented_by_receipt(colleague: Colleague) -> sql.Rows<Documented> {
  """
    select support.customer_id, receipt.year, statement.year as reported_in, amount
    from {colleague.supports()}
      join {colleague.payments()} on payment.id = support.payment_id
      join {colleague.receipts()} on receipt.id = payment.receipt_id
      join {colleague.statements()} on statement.id = support.statement_id
    """
}

// This is the year that quarters.containing gives, written as a FinancialYear is.
const year_of_invoice: Sql = """
  to_char(issued_on - interval '3 months', 'YYYY-') || to_char(issued_on + interval '9 months', 'YY')
  """

fn withheld_by_invoice(colleague: Colleague) -> sql.Rows<Withheld> {
  """
    select customer_id, {year_of_invoice} as year, withheld as amount from {colleague.invoices()}
    union all
    select customer_id, year, tax from {tax_of_advances(colleague)} advance where not is_on_invoice
    """
}

fn documented_by_invoice(colleague: Colleague) -> sql.Rows<Documented> {
  """
    select support.customer_id, {year_of_invoice} as year, statement.year as reported_in, amount
    from {colleague.supports()}
      join {colleague.payments()} on payment.id = support.payment_id
      join {colleague.invoices()} on invoice.id = payment.invoice_id
      join {colleague.statements()} on statement.id = support.statement_id
    union all
    select customer_id, year, reported_in, amount from {shares_of_advances(colleague)} share
    """
}

// ## Advances, whose tax may count in several years

// Some of an advance's tax. What's on an invoice has that invoice's year, and the rest its
// receipt's.
data AdvanceTax is Row {
  customer_id: Int,
  advance_id: Int,
  is_on_invoice: Bool,
  year: FinancialYear,
  tax: Rupees,
}

fn tax_of_advances(colleague: Colleague) -> sql.Rows<AdvanceTax> {
  """
    select invoice.customer_id, advance_id, true as is_on_invoice, {year_of_invoice} as year,
      advance_use.withheld as tax
    from {colleague.advance_uses()} join {colleague.invoices()} on invoice.id = invoice_id
    union all
    select payment.customer_id, payment.id, false, year, payment.withheld - (
      select coalesce(sum(advance_use.withheld), 0) from {colleague.advance_uses()}
      where advance_use.advance_id = payment.id)
    from {colleague.payments()} join {colleague.receipts()} on receipt.id = payment.receipt_id
    where invoice_id is null
    """
}

data Share is Row { documented: Documented }

// Shares an advance's support among the years of its tax:
// - `named`: what was reached by an invoice's name counts in that invoice's year.
// - `room` and `rest`: what's left of the tax and of the support are each laid end to end, earliest
//   year first, and a year gets the support that it overlaps.
//
// It goes one advance at a time, and looks each support's part up by its id. With joins, Postgres
// can compare every support with every part.
fn shares_of_advances(colleague: Colleague) -> sql.Rows<Share> {
  """
    select payment.customer_id, year, reported_in, amount
    from {colleague.payments()} cross join lateral (
      with given as (
        select statement.year as reported_in, amount, (
          select {year_of_invoice}
          from {colleague.advance_uses()} join {colleague.invoices()} on invoice.id = invoice_id
          where advance_use.id = support.use_id) as year
        from {colleague.supports()} join {colleague.statements()} on statement.id = statement_id
        where support.payment_id = payment.id
      ), named as (
        select year, reported_in, amount from given where year is not null
      ), room as (
        select year, sum(tax) as size, sum(sum(tax)) over (order by year) as up_to
        from (select year, tax from {tax_of_advances(colleague)} advance where advance.advance_id = payment.id
          union all select year, -amount from named) entry
        group by year
      ), rest as (
        select reported_in, sum(amount) as size, sum(sum(amount)) over (order by reported_in) as up_to
        from given where year is null group by reported_in
      )
      select year, reported_in, amount from named
      union all
      select year, reported_in,
        least(room.up_to, rest.up_to) - greatest(room.up_to - room.size, rest.up_to - rest.size)
      from room cross join rest) share
    where invoice_id is null and amount > 0
    """
}
