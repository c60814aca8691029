// Which deductions lines with a date and no names go to, as the API shows it.
import tasks
import ./bodies { dated, payment }
import ./harness { Customer, add_customer, added, amounts, with_customer }

with harness

// ## When the customer deducts

// Six months of a retainer are reported, but for May's. Returns the two statements.
fn Customer.report_retainer(self, line: fn(Str) -> Text) -> (Int, Int) {
  for month in 4..=9 {
    @bill_and_pay("M{month - 3}", "2026-0{month}-25", "2026-{(month + 1).zero_pad(2)}-25")
  }

  first = added(@file(1, [4, 6].map(month => line("2026-0{month}-25")).join(",")))
  (first, added(@file(2, [7, 8, 9].map(month => line("2026-0{month}-25")).join(","))))
}

fn Customer.expect_gap_in_may(self, first: Int, second: Int) {
  expect @unsupported() == ["R-M2 10000 unreported"] and @deducted_on()[1] == "R-M2 2026-05-25"
  expect [0, 1].flat_map(line => @supports(first, line))
    == ["R-M1 for M1: 10000 dated", "R-M3 for M3: 10000 dated"]
  expect [0, 1, 2].flat_map(line => @supports(second, line))
    == ["R-M4 for M4: 10000 dated", "R-M5 for M5: 10000 dated", "R-M6 for M6: 10000 dated"]
}

test "dates show which month of a retainer was left out" {
  with_customer(acme => {
    (first, second) = acme.report_retainer(on => dated(10_000, on))
    acme.expect_gap_in_may(first, second)

    undated = add_customer(acme.accountant, "DELB54321C")
    _ = undated.report_retainer(_ => `{'tax':10000}`)
    expect undated.unsupported() == ["R-M6 10000 no_statement"]
  })
}

test "changing when a customer deducts matches their books again" {
  with_customer(acme => {
    (first, second) = acme.report_retainer(on => dated(10_000, on))
    for change in [`{'deducts_on':'payment'}`, `{'name':'Bharat'}`] {
      expect acme.patch(change).status() == 200
      expect acme.unmatched(first) == "10000"
      expect acme.unsupported() == ["R-M1 10000 unreported", "R-M6 10000 no_statement"]
      expect acme.deducted_on()[0] == "R-M1 2026-05-25"
    }

    acme.deduct_on("booking")
    acme.expect_gap_in_may(first, second)
  })
}

test "a statement follows a change of when its customer deducts that arrives with it" {
  with_customer(acme => {
    acme.bill_and_pay("A", "2026-04-05", "2026-05-05")
    first = each(0, 1)
    statuses = tasks.map_index(2, i => if i == first {
      acme.patch(`{'deducts_on':'payment'}`).status()
    } else {
      acme.file(1, dated(10_000, "2026-04-05")).status()
    })

    expect statuses.sorted() == [200, 201] and acme.unsupported() == ["R-A 10000 unreported"]
  })
}

// ## A line's reach

test "a dated line reaches 120 days back, and names outrank its date" {
  with_customer(acme => {
    acme.bill_and_pay("A", "2026-04-02", "2026-05-02")
    var id = added(acme.file(2, dated(10_000, "2026-07-31")))
    expect acme.supports(id) == ["R-A for A: 10000 dated"]

    too_late = acme.revise(id, 2, dated(10_000, "2026-08-01"))
    expect amounts(too_late, ["unmatched", "reopened.0.amount"]) == "10000 10000"
    expect too_late.text_at("reopened.0.invoice") == "A"

    id = added(acme.revise(added(too_late), 2, dated(10_000, "2026-04-02")))
    expect acme.supports(id) == ["R-A for A: 10000 dated"]
    id = added(acme.revise(id, 2, dated(10_000, "2026-04-01")))
    expect acme.unmatched(id) == "10000"
    id = added(acme.revise(id, 2, `{'tax':10000,'dated':'2026-08-01','invoices':['A']}`))
    expect acme.supports(id) == ["R-A for A: 10000 named"]

    expect acme.revise(id, 2, dated(10_000, "2026-10-01")).status() == 400
    statement = acme.get("/statements/{id}")
    expect statement.json_at("is_current") == "true"
    expect statement.text_at("lines.0.dated") == "2026-08-01"
  })
}

test "a dated line reaches 7 days ahead to a receipt, even in the next quarter" {
  with_customer(acme => {
    acme.deduct_on(each("booking", "payment"))
    match each("advance", "before its invoice", "on its invoice's day") {
      "advance" => _ = acme.pay_ahead("ADV", "2026-07-02", 40_000)
      "before its invoice" => acme.bill_and_pay("A", "2026-07-20", "2026-07-02", 40_000)
      else => acme.bill_and_pay("A", "2026-07-02", "2026-07-02", 40_000)
    }

    id = added(acme.file(1, dated(4000, "2026-06-25")))
    expect acme.unmatched(id) == "0" and acme.unsupported().is_empty()
    expect acme.unmatched(added(acme.revise(id, 1, dated(4000, "2026-06-24")))) == "4000"
  })
}

test "a dated line waits for tax to come only if its customer deducts on booking" {
  with_customer(acme => {
    acme.bill_and_pay("A", "2026-04-05", "2026-05-05")
    _ = acme.bill("B", "2026-06-05")
    id = added(acme.file(1, dated(10_000, "2026-06-08")))
    expect acme.unmatched(id) == "10000" and acme.unsupported() == ["R-A 10000 unreported"]

    acme.deduct_on("payment")
    expect acme.supports(id) == ["R-A for A: 10000 dated"]

    acme.deduct_on("booking")
    acme.pay("R-B", "2026-07-05", "B", 108_000)
    expect acme.supports(id) == ["R-B for B: 10000 dated"]
      and acme.unsupported() == ["R-A 10000 unreported"]
  })
}

// ## What a line takes first

test "a dated line takes its own day's receipt before an equal deduction of another day" {
  with_customer(acme => {
    acme.deduct_on("payment")
    _ = acme.bill("A", "2026-02-05", 30_000)
    _ = acme.bill("B", "2026-02-15", 70_000)
    _ = added(acme.receive("R", "2026-03-28", [payment("A", 32_400), payment("B", 75_600)]))
    acme.bill_and_pay("C", "2026-04-01", "2026-04-04")

    id = added(acme.file(4, `{'tax':10000,'dated':'2026-03-28'}`, year: "2025-26"))
    expect acme.supports(id) == ["R for A: 3000 dated", "R for B: 7000 dated"]
    expect acme.rows() == ["10000 10000 0 0 10000 0", "10000 0 0 10000 0 0"]

    next_day = added(acme.revise(id, 4, `{'tax':10000,'dated':'2026-03-29'}`, year: "2025-26"))
    expect acme.supports(next_day) == ["R-C for C: 10000 dated"]
  })
}

test "on booking, a dated line's own day includes the tax to come on that day's invoices" {
  with_customer(acme => {
    acme.bill_and_pay("C", "2026-05-04", "2026-06-01")
    acme.bill_and_pay("A", "2026-05-05", "2026-06-01", 60_000)
    _ = acme.bill("B", "2026-05-05", 40_000)
    id = added(acme.file(1, dated(10_000, "2026-05-05")))
    expect acme.supports(id) == ["R-A for A: 6000 dated"] and acme.unmatched(id) == "4000"
    expect acme.unsupported() == ["R-C 10000 unreported"]

    acme.pay("R-B", "2026-07-10", "B", 43_200)
    expect acme.supports(id) == ["R-A for A: 6000 dated", "R-B for B: 4000 dated"]
    expect acme.unsupported() == ["R-C 10000 unreported"]
  })
}

test "a dated line takes a lump that fits, or else fills the nearest deductions" {
  with_customer(acme => {
    for (number, on, fee) in [
      ("A", "04-05", 20_000),
      ("B", "05-05", 30_000),
      ("C", "05-20", 20_000),
      ("D", "06-10", 70_000),
      ("E", "06-20", 70_000),
    ] {
      acme.bill_and_pay(number, "2026-{on}", "2026-06-30", fee)
    }

    id = added(acme.file(1, "{dated(13_999, "2026-06-30")},{dated(5000, "2026-05-31")}"))
    expect acme.supports(id) == ["R-D for D: 6999 dated", "R-E for E: 7000 dated"]
    expect acme.supports(id, line: 1) == ["R-B for B: 3000 dated", "R-C for C: 2000 dated"]
    expect acme.unsupported() == ["R-A 2000 unreported", "R-D 1 unreported"]
  })
}

// ## Among other lines

test "a dated line moves to make room for one that can't reach as far" {
  with_customer(acme => {
    acme.bill_and_pay("A", "2026-04-05", "2026-07-20")
    acme.bill_and_pay("B", "2026-07-01", "2026-07-20")
    july = dated(10_000, "2026-07-10")
    original = added(acme.file(2, july))
    expect acme.supports(original) == ["R-B for B: 10000 dated"]

    revised = acme.revise(original, 2, "{july},{dated(10_000, "2026-08-20")}")
    expect acme.supports(added(revised)) == ["R-A for A: 10000 dated"]
    expect acme.supports(added(revised), line: 1) == ["R-B for B: 10000 dated"]
    expect revised.int_at("reopened.size") == 0
  })
}

test "a stray dated line in December can move others, and so cover a gap in May" {
  with_customer(acme => {
    (first, second) = acme.report_retainer(on => dated(10_000, on))
    acme.expect_gap_in_may(first, second)

    stray = added(acme.file(3, dated(10_000, "2026-12-20")))
    expect acme.unmatched(stray) == "0" and acme.unsupported().is_empty()
  })
}

test "an earlier quarter's plain line goes before a dated one" {
  with_customer(acme => {
    acme.bill_and_pay("A", "2026-06-20", "2026-07-31", 300_000)
    acme.bill_and_pay("B", "2026-07-05", "2026-07-31", 100_000)
    acme.bill_and_pay("C", "2026-07-20", "2026-07-31", 200_000)
    second = added(acme.file(2, dated(30_000, "2026-07-31")))
    expect acme.supports(second) == ["R-A for A: 30000 dated"]

    expect acme.supports(added(acme.file(1, `{'tax':30000}`))) == ["R-A for A: 30000 exact"]
    expect acme.supports(second) == ["R-B for B: 10000 dated", "R-C for C: 20000 dated"]
  })
}

test "a dated line goes before its own quarter's plain one" {
  with_customer(acme => {
    acme.bill_and_pay("A", "2026-04-05", "2026-06-05")
    acme.bill_and_pay("B", "2026-05-05", "2026-06-05")
    id = added(acme.file(1, "\{'tax':4000},{dated(10_000, "2026-05-05")}"))
    expect acme.supports(id) == ["R-A for A: 4000 oldest_first"]
    expect acme.supports(id, line: 1) == ["R-B for B: 10000 dated"]
    expect acme.unsupported() == ["R-A 6000 unreported"]
  })
}
