// Which deductions a customer's lines go to, as the API shows it.
import ./harness { Customer, added, naming, with_customer }
import ./replies

with harness

fn on_either_setting(scene: fn(Customer)) {
  with_customer(acme => {
    acme.deduct_on(each("booking", "payment"))
    scene(acme)
  })
}

// Lists the receipts that a statement's first line supports, each with its amount.
fn Customer.supports(self, statement: Int) -> List<Text> {
  replies.statement(self, statement).lines[0].supports
    .map(each => "{each.reference} {each.amount.text().without_trailing_zeros()}")
}

// ## Instalments

// Pays the part of an invoice from which this much is withheld. The reference is like "A 05-20".
fn Customer.pay_part(self, invoice: Str, on: Str, tax: Int) {
  payments = "[\{'invoice':'{invoice}','cash':{tax * 108 / 10},'stated':{tax}}]"
  body = "\{'reference':'{invoice} {on}','received_on':'2026-{on}','payments':{payments}}"
  _ = added(@post("/receipts", body))
}

test "a line that names an invoice supports its instalments, and doesn't wait for the rest" {
  on_either_setting(acme => {
    _ = acme.bill("A", "2026-04-05")
    for on in ["05-05", "06-05"] { acme.pay_part("A", on, 2500) }
    var id = added(acme.file(1, naming("A", 5000)))
    expect acme.unsupported().is_empty() and acme.rows()[1] == "5000 5000 0 0 5000 0"

    id = added(acme.revise(id, 1, naming("A", 4999)))
    expect acme.unsupported() == ["A 06-05 1 unreported"]
    _ = added(acme.revise(id, 1, naming("A", 10_000)))
    expect acme.rows()[1] == "5000 5000 0 0 10000 5000"
  })
}

test "later instalments leave a documented quarter as it is" {
  on_either_setting(acme => {
    _ = acme.bill("A", "2026-04-01", 120_000)
    ids = [1, 2].map(quarter => added(acme.file(quarter, naming("A", 3000))))
    for month in 4..=12 { acme.pay_part("A", "{month.zero_pad(2)}-10", 1000) }
    autumn = [10, 11, 12].map(month => "A {month}-10 1000 no_statement")
    expect acme.unsupported() == autumn and acme.rows()[1] == "9000 6000 0 3000 6000 0"

    _ = added(acme.revise(ids[0], 1, ""))
    expect acme.unsupported() == [4, 5, 6].map(month => "A 0{month}-10 1000 unreported") + autumn
  })
}

test "a line takes its own quarter's instalments, and not a later payment that equals it" {
  on_either_setting(acme => {
    _ = acme.bill("A", "2026-01-05")
    for (on, tax) in [("02-05", 2500), ("03-05", 2500), ("04-20", 5000)] {
      acme.pay_part("A", on, tax)
    }

    id = added(acme.file(4, naming("A", 5000), year: "2025-26"))
    expect acme.supports(id) == ["A 02-05 2500", "A 03-05 2500"]
    expect acme.unsupported() == ["A 04-20 5000 no_statement"]

    _ = added(acme.file(1, naming("A", 5000)))
    expect acme.rows("by=receipt") == ["5000 5000 0 0 5000 0", "5000 5000 0 0 5000 0"]
  })
}

test "a line that names two invoices takes the instalments of its quarter" {
  with_customer(acme => {
    for number in ["A", "B"] {
      _ = acme.bill(number, "2026-04-05")
      acme.pay_part(number, "05-05", 2500)
    }

    acme.pay_part("A", "07-05", 2500)
    id = added(acme.file(1, `{'tax':5000,'invoices':['A','B']}`))
    expect acme.supports(id) == ["A 05-05 2500", "B 05-05 2500"]
    expect acme.unsupported() == ["A 07-05 2500 no_statement"]
  })
}

// ## Shared advances

// A of March and B of April each have 5,000 from an advance of February, and 5,000 from a payment.
fn Customer.share_advance(self) {
  _ = @pay_ahead("ADV", "2026-02-01", 100_000)
  for (number, on, paid_on) in [("A", "03-01", "03-20"), ("B", "04-10", "04-20")] {
    _ = added(@use_advance("ADV", @bill(number, "2026-{on}"), 50_000))
    @pay("R-{number}", "2026-{paid_on}", number, 63_000)
  }
}

test "a line for one invoice documents none of another that shares its advance" {
  with_customer(acme => {
    acme.share_advance()
    id = added(acme.file(1, naming("B", 10_000)))
    expect acme.supports(id) == ["ADV 5000", "R-B 5000"]
    expect acme.rows() == ["10000 0 0 10000 0 0", "10000 10000 0 0 10000 0"]

    _ = added(acme.revise(id, 1, naming("B", 15_000)))
    expect acme.rows() == ["10000 0 0 10000 0 0", "10000 10000 0 0 15000 5000"]
    _ = added(acme.file(4, naming("A", 10_000), year: "2025-26"))
    expect acme.rows() == ["10000 10000 0 0 10000 0", "10000 10000 0 0 15000 5000"]
  })
}

test "a line that names a shared advance, or has no names, sees all of it" {
  with_customer(acme => {
    acme.share_advance()
    whole = each(`{'tax':10000,'advances':['ADV']}`, `{'tax':10000}`)
    id = added(acme.file(4, whole, year: "2025-26"))
    expect acme.supports(id) == ["ADV 10000"]

    _ = added(acme.revise(id, 4, `{'tax':5000,'advances':['ADV']}`, year: "2025-26"))
    expect acme.rows() == ["10000 5000 0 5000 5000 0", "10000 0 0 10000 0 0"]
  })
}

test "lines that name one invoice support its part of an advance only once" {
  with_customer(acme => {
    acme.share_advance()
    id = added(acme.file(4, "{naming("B", 10_000)},{naming("B", 10_000)}", year: "2025-26"))
    expect replies.statement(acme, id).lines.sum(line => line.unmatched) == 10_000
    expect acme.unsupported() == ["ADV 5000 unreported", "R-A 5000 unreported"]
  })
}

// ## Tax that's ahead of a line

// An advance of February pays half of A, which is April's.
fn Customer.pay_half_ahead(self) {
  _ = @pay_ahead("ADV", "2026-02-01", 50_000)
  _ = added(@use_advance("ADV", @bill("A", "2026-04-10"), 50_000))
}

test "a line that names a later invoice supports its advance, and not its payment" {
  on_either_setting(acme => {
    acme.pay_half_ahead()
    short = added(acme.file(4, naming("A", 4999), year: "2025-26"))
    expect acme.unsupported() == ["ADV 1 unreported"] and acme.unmatched(short) == "0"

    acme.pay("R", "2026-05-10", "A", 63_000)
    id = added(acme.revise(short, 4, naming("A", 5000), year: "2025-26"))
    expect acme.supports(id) == ["ADV 5000"] and acme.unsupported() == ["R 5000 no_statement"]

    _ = added(acme.file(1, naming("A", 5000)))
    expect acme.rows("by=receipt") == ["5000 5000 0 0 5000 0", "5000 5000 0 0 5000 0"]
  })
}

test "a line in its invoice's quarter waits, and leaves the advance to a plain line" {
  with_customer(acme => {
    acme.pay_half_ahead()
    plain = added(acme.file(4, `{'tax':5000}`, year: "2025-26"))
    named = added(acme.file(1, naming("A", 5000)))
    expect acme.supports(plain) == ["ADV 5000"] and acme.unmatched(named) == "5000"
  })
}

test "a line waits for a named invoice that it fits only if its customer deducts on booking" {
  with_customer(acme => {
    acme.bill_and_pay("C", "2026-04-05", "2026-05-05", 30_000)
    _ = acme.bill("D", "2026-06-05", 70_000)
    id = added(acme.file(1, `{'tax':7000,'invoices':['C','D']}`))
    expect acme.unsupported() == ["R-C 3000 unreported"] and acme.unmatched(id) == "7000"

    acme.deduct_on("payment")
    expect acme.supports(id) == ["R-C 3000"] and acme.unmatched(id) == "4000"
  })
}

// A and B are paid in March, and C is March's too. Returns the statement, which has one plain line.
fn Customer.report_march_in_a_lump(self, c_paid_on: Str) -> Int {
  @deduct_on("payment")
  @bill_and_pay("A", "2026-02-05", "2026-03-01", 30_000)
  @bill_and_pay("B", "2026-02-15", "2026-03-10", 70_000)
  @bill_and_pay("C", "2026-03-20", c_paid_on)
  added(@file(4, `{'tax':10000}`, year: "2025-26"))
}

test "on payment, a plain line neither moves to later money nor waits for an unpaid invoice" {
  with_customer(acme => {
    old_year = acme.report_march_in_a_lump(c_paid_on: "2026-04-08")
    expect acme.supports(old_year) == ["R-A 3000", "R-B 7000"]
    expect acme.unsupported() == ["R-C 10000 no_statement"]

    _ = acme.bill("D", "2026-06-20")
    new_year = added(acme.file(1, `{'tax':10000}`))
    expect acme.supports(new_year) == ["R-C 10000"] and acme.unsupported().is_empty()
    expect acme.unmatched(old_year) == "0" and acme.unmatched(new_year) == "0"

    acme.deduct_on("booking")
    expect acme.supports(old_year) == ["R-C 10000"] and acme.unmatched(new_year) == "10000"
  })
}

test "on payment, a plain line still reaches money that came within 7 days of its quarter" {
  with_customer(acme => {
    expect acme.supports(acme.report_march_in_a_lump(c_paid_on: "2026-04-07")) == ["R-C 10000"]
  })
}

// ## A dated line's own day

test "a dated line takes its own day's receipt before an equal deduction of another day" {
  with_customer(acme => {
    acme.deduct_on("payment")
    _ = acme.bill("A", "2026-02-05", 30_000)
    _ = acme.bill("B", "2026-02-15", 70_000)
    payments = `[{'invoice':'A','cash':32400},{'invoice':'B','cash':75600}]`
    _ = added(
      acme.post("/receipts", "\{'reference':'R','received_on':'2026-03-28','payments':{payments}}")
    )
    acme.bill_and_pay("C", "2026-04-01", "2026-04-04")

    id = added(acme.file(4, `{'tax':10000,'dated':'2026-03-28'}`, year: "2025-26"))
    expect acme.supports(id) == ["R 3000", "R 7000"]
    expect acme.rows() == ["10000 10000 0 0 10000 0", "10000 0 0 10000 0 0"]

    next_day = added(acme.revise(id, 4, `{'tax':10000,'dated':'2026-03-29'}`, year: "2025-26"))
    expect acme.supports(next_day) == ["R-C 10000"]
  })
}
