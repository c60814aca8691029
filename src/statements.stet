// The statements in which customers report what they withheld in each quarter.
import error
import format
import json { Json }
import sql { Row }
import server/db { Page, Tx }
import server/http { Created }
import server/owned
import server/verbs { Verbs }
import ./access { Books, Keeper, Reader }
import ./ledger
import ./quarters { FinancialYear }
import ./tally { Basis }
import ./values { Amount, Code, Rupees }

pub fn add_routes(edit router: http.Router<Text>) {
  router.change("POST /customers/:customer/statements", add_statement)
  router.query("GET /customers/:customer/statements", list_statements)
  router.query("GET /customers/:customer/statements/:id", show_statement)
}

// A line may name invoices by their numbers and advances by their receipts' references. They're
// kept as they're written, since a statement may be entered before the documents that it names.
data NewLine is Row { tax: Amount, invoices: List<Code> = [], advances: List<Code> = [] }
type NewLines = List<NewLine> where it.size <= 2000
data NewStatement is Json { year: FinancialYear, quarter: quarters.Number, lines: NewLines }

data LineRow is Row { customer_id: Int, statement_id: Int, line: Int, new: NewLine }

data Summary is Json, Row { id: Int, year: FinancialYear, quarter: Int }
data Line is Json, Row { line: Int, tax: Rupees, invoices: List<Text>, advances: List<Text> }

// The deduction that a line supports. An advance has no invoice.
data Support is Json, Row { reference: Text, invoice: Text?, amount: Rupees, basis: Basis }
data SupportRow is Row { line: Int, support: Support }
data MatchedLine is Json { line: format.Flat<Line>, supports: List<Support>, unmatched: Rupees }

data Statement is Json {
  summary: format.Flat<Summary>,
  reported: Rupees,
  unmatched: Rupees,
  lines: List<MatchedLine>,
}

fn add_statement(keeper: Keeper, edit tx: Tx, new: NewStatement) -> Created<Statement> {
  books = keeper.books
  error.check(
    Amount.of(new.lines.sum(line => line.tax)) is not none,
    "The statement's total is too large.",
  )
  id = tx.execute_one<Int>("""
    insert into {books.statements()} (customer_id, year, quarter)
    values ({books.customer_id}, {new.year}, {new.quarter})
    on conflict do nothing returning id
    """)
    else fail error.conflict("That quarter already has a statement.", code: "duplicate")

  rows = List.filled_by(new.lines.size, at => LineRow {
    customer_id: books.customer_id,
    statement_id: id,
    line: at + 1,
    new: new.lines[at],
  })

  _ = tx.insert_all(books.statement_lines(), rows)
  ledger.bring_up_to_date(edit tx, books, [])
  Created(view(edit tx, books, id))
}

fn list_statements(reader: Reader, edit tx: Tx, paging: owned.Wanted<100>) -> Page<Summary> {
  tx.page<Summary>(reader.books.statements(), "id", paging.page())
}

fn show_statement(reader: Reader, edit tx: Tx, id: Int) -> Statement {
  view(edit tx, reader.books, id)
}

fn view(edit tx: Tx, books: Books, id: Int) -> Statement {
  summary = error.found(tx.find<Summary>(books.statements(), id))
  var lines = tx.all<Line>("""
    select * from {books.statement_lines()} where statement_id = {id} order by line
    """)
    .map(line => MatchedLine { line: format.Flat(line), supports: [], unmatched: line.tax })

  rows = tx.all<SupportRow>("""
    select line, reference, number as invoice, amount, basis
    from {books.supports()}
      join {books.payments()} on payment.id = support.payment_id
      join {books.receipts()} on receipt.id = payment.receipt_id
      left join {books.invoices()} on invoice.id = payment.invoice_id
    where statement_id = {id} order by received_on, number, reference
    """)
  for row in rows {
    edit matched = lines[row.line - 1]
    matched.unmatched -= row.support.amount
    matched.supports.push(row.support)
  }

  Statement {
    summary: format.Flat(summary),
    reported: lines.sum(matched => matched.line.value.tax),
    unmatched: lines.sum(matched => matched.unmatched),
    lines,
  }
}
