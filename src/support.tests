// Draws a customer's books as they're loaded, and checks which deductions their lines go to.
import random { Rng }
import ./draws { picked, some_of }

data Drawn {
  deducts_on: DeductsOn,
  lines: List<LineRow>,
  paid: List<PaidRow>,
  to_come: List<ToComeRow>,
}

// There are few names, days and amounts, so that lines overlap and often fit exactly.
const numbers: List<Text> = ["A", "B", "C", "D"]
const references: List<Text> = ["X", "Y"]

// One of four quarters, of which the first ends a year.
fn draw_quarter(edit rng: Rng) -> Quarter {
  quarters.containing(Date { year: 2026, month: [1, 4, 7, 10][rng.below(4)], day: 1 })
}

fn draw_day(edit rng: Rng) -> Date {
  month = [1, 3, 4, 5, 7, 9, 10][rng.below(7)]
  Date { year: 2026, month, day: [1, 7, 8, 28][rng.below(4)] }
}

fn draw_tax(edit rng: Rng) -> Amount { Rupees(1 + rng.below(4)) }

fn draw_line(edit rng: Rng, statement_id: Int) -> LineRow {
  LineRow {
    statement_id,
    line: 1,
    quarter: draw_quarter(edit rng),
    tax: Rupees(1 + rng.below(8)),
    dated: none,
    invoices: some_of(edit rng, numbers),
    advances: some_of(edit rng, references),
  }
}

fn draw_books(edit rng: Rng) -> Drawn {
  var paid = List<PaidRow>(), to_come = List<ToComeRow>()
  for reference in references {
    parts = some_of(edit rng, numbers).map(invoice => Part {
      use_id: 100 * paid.size + invoice[0],
      invoice,
      tax: draw_tax(edit rng),
    })

    paid.push(PaidRow {
      id: paid.size,
      withheld: max(draw_tax(edit rng), parts.sum(part => part.tax)),
      reference,
      received_on: draw_day(edit rng),
      invoice: none,
      issued_on: none,
      parts: json.AsText(parts),
    })
  }

  for number in numbers {
    issued_on = draw_day(edit rng)
    for _ in 0..rng.below(4) {
      paid.push(PaidRow {
        id: paid.size,
        withheld: draw_tax(edit rng),
        reference: "R{paid.size}",
        received_on: draw_day(edit rng),
        invoice: number,
        issued_on,
        parts: json.AsText([]),
      })
    }

    if rng.below(2) == 0 {
      to_come.push(ToComeRow { number, issued_on, tax_to_come: draw_tax(edit rng) })
    }
  }

  Drawn {
    deducts_on: DeductsOn.all[rng.below(2)],
    lines: List
      .filled_by(1 + rng.below(6), at => draw_line(edit rng, at))
      .sorted_by(line => line.quarter.position()),
    paid: paid.sorted_by(row => row.received_on),
    to_come: to_come.sorted_by(row => row.issued_on),
  }
}

fn with_drawn_books(seed: Int, check: fn(Drawn)) {
  var rng = random.new(seed)
  for _ in 0..50 { check(draw_books(edit rng)) }
}

fn Drawn.supports(self) -> List<Support> { supports_for(1, @deducts_on, @lines, @paid, @to_come) }

fn LineRow.has_names(self) -> Bool { @invoices.size + @advances.size > 0 }

fn LineRow.gives(self, supports: [Support], row: PaidRow) -> Rupees {
  supports
    .filter(each => each.statement_id == @statement_id and each.payment_id == row.id)
    .sum(each => each.amount)
}

fn LineRow.unmatched(self, supports: [Support]) -> Rupees {
  @tax - supports.filter(each => each.statement_id == @statement_id).sum(each => each.amount)
}

fn PaidRow.unsupported(self, supports: [Support]) -> Rupees {
  @withheld - supports.filter(each => each.payment_id == @id).sum(each => each.amount)
}

fn PaidRow.quarter(self) -> Quarter { quarters.containing(@received_on) }

// ## Instalments

// A line's own quarter comes first, then earlier ones, and then later ones.
fn LineRow.turn_of(self, row: PaidRow) -> Int {
  [1, 0, 2][(row.quarter().position() - @quarter.position()).sign() + 1]
}

test "a line with names takes an invoice's payments in turn, and only then waits for its tax" (
  seed: Int,
) {
  with_drawn_books(seed, books => {
    supports = books.supports().filter(each => each.basis == :named)
    open = books.paid.filter(row => row.invoice is not none and row.unsupported(supports) > 0)
    for line in books.lines {
      for passed in open.filter(row => line.invoices.has(row.invoice else "")) {
        for row in books.paid.filter(row => row.invoice == passed.invoice) {
          expect line.gives(supports, row) == 0 or line.turn_of(row) <= line.turn_of(passed)
        }

        // It has passed over a payment, so what's unmatched is waiting for some other invoice.
        awaited = books.to_come.filter(
          bill => line.invoices.has(bill.number) and open.all(row => row.invoice != bill.number)
        )
        expect line.unmatched(supports) <= awaited.sum(bill => bill.tax_to_come)
      }
    }
  })
}

// A line reports some of its quarter's receipts, and names their invoices or advances.
test "what's reported by name in the quarter of its receipt documents just that quarter" (
  seed: Int,
) {
  var rng = random.new(seed)
  with_drawn_books(seed, drawn => {
    reported = drawn.paid.filter(_ => rng.below(3) > 0)
    var books = Drawn { ..copy drawn, lines: [] }
    for statement_id, rows in reported.chunks_by(row => row.quarter()) {
      books.lines.push(LineRow {
        statement_id,
        line: 1,
        quarter: rows[0].quarter(),
        tax: rows.sum(row => row.withheld),
        dated: none,
        invoices: rows.filter_map(row => row.invoice),
        advances: rows.filter(row => row.invoice is none).map(row => row.reference),
      })
    }

    supports = books.supports()
    for line in books.lines {
      own = books.paid.filter(row => row.quarter() == line.quarter)
      expect own.sum(row => line.gives(supports, row)) == line.tax
    }
  })
}

data Tax { invoice: Text, turn: Int, is_ahead: Bool, amount: Rupees }

// Tries every choice among the payments and the tax to come of the line's invoices.
fn Drawn.has_fit_in_turn(self, line: LineRow) -> Bool {
  paid = @paid.filter_map(row => row.invoice.map(invoice => Tax {
    invoice,
    turn: line.turn_of(row),
    is_ahead: @is_ahead(line, row),
    amount: row.withheld,
  }))

  to_come = @to_come.map(bill => Tax {
    invoice: bill.number,
    turn: 3,
    is_ahead: @is_to_come_ahead(line, bill),
    amount: bill.tax_to_come,
  })

  taxes = (paid + to_come).filter(each => line.invoices.has(each.invoice))
  for bits in 0..(1 << taxes.size) {
    (taken, left) = (picked(taxes, bits), picked(taxes, ~bits))
    if taken.sum(each => each.amount) == line.tax
        and taken.all(each => not left.any(other => other.goes_before(each))) {
      return true
    }
  }

  false
}

fn Tax.goes_before(self, other: Tax) -> Bool {
  (@invoice == other.invoice and @turn < other.turn) or (other.is_ahead and not @is_ahead)
}

test "a line with names splits no payment if some exact fit keeps to the turns" (seed: Int) {
  with_drawn_books(seed, drawn => {
    line = LineRow { ..copy drawn.lines[0], invoices: ["A", "B"], advances: [] }
    paid = drawn.paid.filter(row => row.invoice is not none)
    books = Drawn { ..copy drawn, lines: [line], paid }
    if not books.has_fit_in_turn(line) { return }
    supports = books.supports()
    for row in paid {
      expect [Rupees(0), row.withheld].has(line.gives(supports, row))
    }
  })
}

// ## Tax that's ahead of a line

// How many days after the line's quarter this is.
fn LineRow.days_until(self, day: Date) -> Int {
  first_of_year = Date { year: @quarter.year.starts_in, month: 4, day: 1 }
  first_of_next = first_of_year.plus_months(3 * @quarter.quarter) else panic("it's a date")
  day.day_number() - first_of_next.day_number() + 1
}

fn Drawn.is_ahead(self, line: LineRow, row: PaidRow) -> Bool {
  days = line.days_until(row.received_on)
  issued_on = row.issued_on else return days > 0
  (days > 0 and line.days_until(issued_on) > 0) or (@deducts_on == :payment and days > 7)
}

fn Drawn.is_to_come_ahead(self, line: LineRow, bill: ToComeRow) -> Bool {
  @deducts_on == :payment or line.days_until(bill.issued_on) > 0
}

// The tax to come that isn't ahead of the line, on the invoices that it names or else on any.
fn Drawn.to_come_by(self, line: LineRow) -> Rupees {
  @to_come
    .filter(bill => not @is_to_come_ahead(line, bill))
    .filter(bill => not line.has_names() or line.invoices.has(bill.number))
    .sum(bill => bill.tax_to_come)
}

// The line's names reach some of the deduction that's still unsupported.
fn LineRow.could_give_more(self, supports: [Support], row: PaidRow) -> Bool {
  if row.unsupported(supports) == 0 { return false }
  if row.invoice is some(number) { return @invoices.has(number) }
  @advances.has(row.reference) or row.parts.value.any(part => {
    given = supports.filter(each => each.use_id == part.use_id).sum(each => each.amount)
    @invoices.has(part.invoice) and given < part.tax
  })
}

test "a line with names passes over no deduction for tax that's ahead of it" (seed: Int) {
  with_drawn_books(seed, books => {
    supports = books.supports().filter(each => each.basis == :named)
    for line in books.lines {
      ahead = books.paid.filter(row => books.is_ahead(line, row))
      if books.paid.any(
        row => not books.is_ahead(line, row) and line.could_give_more(supports, row)
      ) {
        expect ahead.all(row => line.gives(supports, row) == 0)
        expect line.unmatched(supports) <= books.to_come_by(line)
      }
    }
  })
}

test "a line with names that nothing moves waits for what's booked before it takes what's ahead" (
  seed: Int,
) {
  with_drawn_books(seed, drawn => {
    line = drawn.lines.first_where(each => each.has_names()) else return
    books = Drawn { ..copy drawn, lines: [line] }
    supports = books.supports()
    if books.paid.any(row => books.is_ahead(line, row) and line.gives(supports, row) > 0) {
      expect line.unmatched(supports) >= books.to_come_by(line)
    }
  })
}

// ## A dated line's own day

fn Drawn.deducted_on(self, row: PaidRow) -> Date {
  if @deducts_on == :payment {
    row.received_on
  } else {
    min(row.issued_on else row.received_on, row.received_on)
  }
}

// Each line reports some of one day's deductions, and has that day as its date.
test "what's reported with the day on which it was deducted documents just that day" (seed: Int) {
  var rng = random.new(seed)
  with_drawn_books(seed, drawn => {
    reported = drawn.paid.filter(_ => rng.below(3) > 0).sorted_by(row => drawn.deducted_on(row))
    var books = Drawn { ..copy drawn, lines: [], to_come: [] }
    for statement_id, rows in reported.chunks_by(row => drawn.deducted_on(row)) {
      day = drawn.deducted_on(rows[0])
      books.lines.push(LineRow {
        statement_id,
        line: 1,
        quarter: quarters.containing(day),
        tax: rows.sum(row => row.withheld),
        dated: day,
        invoices: [],
        advances: [],
      })
    }

    supports = books.supports()
    for line in books.lines {
      own = books.paid.filter(row => line.dated == books.deducted_on(row))
      expect own.sum(row => line.gives(supports, row)) == line.tax
    }
  })
}
