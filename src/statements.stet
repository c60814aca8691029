// The statements in which customers report what they withheld in each quarter.
import error
import format
import json { Json }
import sql { Row }
import time { Date }
import server/db { Page, Tx }
import server/http { Created }
import server/owned
import server/row
import server/verbs { Verbs }
import ./access { Books, Keeper, Reader }
import ./ledger
import ./quarters { FinancialYear, Quarter }
import ./support
import ./tally { Basis }
import ./values { Amount, Code, Day, Rupees }

pub fn add_routes(edit router: http.Router<Text>) {
  router.change("POST /customers/:customer/statements", add_statement)
  router.query("GET /customers/:customer/statements", list_statements)
  router.query("GET /customers/:customer/statements/:id", show_statement)
}

// A line may name invoices by their numbers and advances by their receipts' references. They're
// kept as they're written, since a statement may be entered before the documents that it names.
data NewLine is Row {
  tax: Amount,
  dated: Day? = none,
  invoices: List<Code> = [],
  advances: List<Code> = [],
}

type NewLines = List<NewLine> where it.size <= 2000

// A revision names the statement that it `replaces`, so that one which is sent twice, or by two
// accountants, can't replace a newer one.
data NewStatement is Json {
  year: FinancialYear,
  quarter: quarters.Number,
  replaces: Int? = none,
  lines: NewLines,
}

data LineRow is Row { customer_id: Int, statement_id: Int, line: Int, new: NewLine }

data Summary is Json, Row {
  id: Int,
  year: FinancialYear,
  quarter: Int,
  revision: Int,
  is_current: Bool,
}

data Line is Json, Row {
  line: Int,
  tax: Rupees,
  dated: Date?,
  invoices: List<Text>,
  advances: List<Text>,
}

// The deduction that a line supports. An advance has no invoice.
data Support is Json, Row { reference: Text, invoice: Text?, amount: Rupees, basis: Basis }
data SupportRow is Row { line: Int, support: Support }
data MatchedLine is Json { line: format.Flat<Line>, supports: List<Support>, unmatched: Rupees }

data Statement is Json {
  summary: format.Flat<Summary>,
  reported: Rupees,
  unmatched: Rupees,
  lines: List<MatchedLine>,
}

// `reopened` has each deduction that has lost support, with the amount that it lost.
data Entered is Json { statement: format.Flat<Statement>, reopened: List<Documented> }
data Documented is Json, Row { id: Int, reference: Text, invoice: Text?, amount: Rupees }

fn add_statement(keeper: Keeper, edit tx: Tx, new: NewStatement) -> Created<Entered> {
  claim if succeeds { ledger.is_up_to_date() }

  // The books are matched again once the predecessor is retired and the new lines are in.
  claim if succeeds {
    retire_predecessor returned _
      and after retire_predecessor returned _ { support.rematch returned _ }
  }

  // The reply lists what was lost between one reading before that matching and one after it.
  claim before support.rematch(_, _) { documented.calls.size == 1 }
  claim before losses(was, now) {
    documented.calls.size == 2
      and after support.rematch returned _ { documented returned _ }
      and last documented returned latest
      and latest == now
      and any documented returned found { found == was }
      and every documented returned found { found == was or found == now }
  }

  claim if succeeds { last losses returned lost and lost == result.value.reopened }

  books = keeper.books
  error.check(
    Amount.of(new.lines.sum(line => line.tax)) is not none,
    "The statement's total is too large.",
  )

  check_dates(new)

  revision = retire_predecessor(edit tx, books, new)
  id = row.required(tx.execute_one<Int>("""
    insert into {books.statements()} (customer_id, year, quarter, revision)
    values ({books.customer_id}, {new.year}, {new.quarter}, {revision}) returning id
    """))

  rows = List.filled_by(new.lines.size, at => LineRow {
    customer_id: books.customer_id,
    statement_id: id,
    line: at + 1,
    new: new.lines[at],
  })

  _ = tx.insert_all(books.statement_lines(), rows)

  before = documented(edit tx, books)
  ledger.bring_up_to_date(edit tx, books, [])
  reopened = losses(before, documented(edit tx, books))
  Created(Entered { statement: format.Flat(view(edit tx, books, id)), reopened })
}

// A date before the quarter is fine, since that's a late report.
fn check_dates(new: NewStatement) {
  last = Quarter { year: new.year, quarter: new.quarter }.position()
  for at, line in new.lines {
    if line.dated is some(day) and quarters.containing(day).position() > last {
      fail error.bad_request(
        "Line {at + 1} is dated after the statement's quarter.",
        code: "dated_after_quarter",
      )
    }
  }
}

// Returns the new statement's revision, which is 0 for a quarter's first.
fn retire_predecessor(edit tx: Tx, books: Books, new: NewStatement) -> Int {
  current = tx.one<Summary>("""
    select * from {books.statements()}
    where year = {new.year} and quarter = {new.quarter} and is_current
    """)
  if current?.id != new.replaces {
    fail error.conflict(
      "`replaces` has to be the id of the quarter's current statement, if it has one.",
      code: "not_current",
    )
  }

  predecessor = current else return 0
  tx.must_change("update {books.statements()} set is_current = false where id = {predecessor.id}")
  predecessor.revision + 1
}

// The limit makes Postgres look each payment up by its id. With a plain join, it can compare every
// payment with every support, if its statistics haven't caught up with a large statement.
fn documented(edit tx: Tx, books: Books) -> List<Documented> {
  tx.all<Documented>("""
    select payment_id as id, reference, number as invoice, amount
    from (select payment_id, sum(amount) as amount from {books.supports()} group by payment_id) supported
      cross join lateral (
        select reference, number
        from {books.payments()}
          join {books.receipts()} on receipt.id = payment.receipt_id
          left join {books.invoices()} on invoice.id = payment.invoice_id
        where payment.id = supported.payment_id limit 1) deduction
    order by payment_id
    """)
}

fn losses(before: [Documented], after: [Documented]) -> List<Documented> {
  // It lists each deduction that has less support than it had, with the difference, and no other.
  claim if has_unique_ids(after) {
    result
      == before
        .filter(was => was.amount > documented_in(after, was.id))
        .map(was => Documented { ..was, amount: was.amount - documented_in(after, was.id) })
  }

  kept = Map.of(after, deduction => (deduction.id, deduction.amount))
  before
    .map(was => Documented { ..copy was, amount: was.amount - (kept.get(was.id) else 0) })
    .filter(lost => lost.amount > 0)
}

spec fn has_unique_ids(rows: [Documented]) -> Bool {
  every j, later in rows {
    every i in 0..j { rows[i].id != later.id }
  }
}

spec fn documented_in(rows: [Documented], id: Int) -> Rupees {
  rows.first_where(row => row.id == id)?.amount else 0
}

fn list_statements(reader: Reader, edit tx: Tx, paging: owned.Wanted<100>) -> Page<Summary> {
  tx.page<Summary>(reader.books.statements(), "id", paging.page())
}

fn show_statement(reader: Reader, edit tx: Tx, id: Int) -> Statement {
  view(edit tx, reader.books, id)
}

// A statement that has been replaced keeps its lines, but they support nothing.
fn view(edit tx: Tx, books: Books, id: Int) -> Statement {
  summary = error.found(tx.find<Summary>(books.statements(), id))
  var lines = tx.all<Line>("""
    select * from {books.statement_lines()} where statement_id = {id} order by line
    """)
    .map(line => MatchedLine { line: format.Flat(line), supports: [], unmatched: line.tax })

  rows = tx.all<SupportRow>("""
    select line, reference, number as invoice, sum(amount) as amount, basis
    from {books.supports()}
      join {books.payments()} on payment.id = support.payment_id
      join {books.receipts()} on receipt.id = payment.receipt_id
      left join {books.invoices()} on invoice.id = payment.invoice_id
    where statement_id = {id} group by line, received_on, number, reference, basis
    order by received_on, number, reference
    """)
  for SupportRow { line, support } in rows {
    edit matched = lines[line - 1]
    matched.unmatched -= support.amount
    matched.supports.push(support)
  }

  Statement {
    summary: format.Flat(summary),
    reported: lines.sum(matched => matched.line.value.tax),
    unmatched: lines.sum(matched => matched.unmatched),
    lines,
  }
}
