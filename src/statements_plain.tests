// Which deductions lines with neither names nor a date go to, as the API shows it.
import ./harness { Customer, added, amounts, with_customer }

with harness

test "a lumped line is matched to its invoices, whichever is entered first" {
  with_customer(acme => {
    is_paid_first = each(false, true)
    if is_paid_first { acme.pay_three() }
    id = added(acme.file(1, `{'tax':5000}`))
    if not is_paid_first { acme.pay_three() }

    expect acme.supports(id) == ["R-A for A: 1000 exact", "R-C for C: 4000 exact"]
    expect amounts(acme.get("/statements/{id}"), ["unmatched"]) == "0"
  })
}

// ## Waiting for tax to come

test "tax that's reported before the invoice is paid waits for that payment" {
  with_customer(acme => {
    _ = acme.bill("OLD", "2026-04-05")
    acme.pay("R-OLD", "2026-05-10", "OLD", 108_000)
    id = added(acme.file(2, `{'tax':10000}`))
    expect acme.supports(id) == ["R-OLD for OLD: 10000 exact"]

    _ = acme.bill("NEW", "2026-09-25")
    expect acme.supports(id).is_empty()
    acme.pay("R-NEW", "2026-10-20", "NEW", 108_000)
    expect acme.supports(id) == ["R-NEW for NEW: 10000 exact"]
  })
}

// A and B withheld 5,000 and 7,000. C and D are unpaid, with 4,321 and 2,678 to come, so with A's
// they happen to make 11,999. Returns the statement that reports that.
fn Customer.report_a_rupee_short(self) -> Int {
  _ = @bill("A", "2026-04-05", 50_000)
  _ = @bill("B", "2026-04-20", 70_000)
  _ = @bill("C", "2026-06-10", 43_210)
  _ = @bill("D", "2026-06-20", 26_780)
  @pay("R-A", "2026-05-05", "A", 54_000)
  @pay("R-B", "2026-05-20", "B", 75_600)
  added(@file(1, `{'tax':11999}`))
}

test "a line that's a rupee short leaves one rupee unreported, whatever is unpaid" {
  with_customer(acme => {
    id = acme.report_a_rupee_short()
    expect acme.unsupported() == ["R-B 1 unreported"]
    expect acme.supports(id) == ["R-A for A: 5000 oldest_first", "R-B for B: 6999 oldest_first"]
    expect acme.unmatched(id) == "0"
  })
}

test "a line waits if it's exactly one invoice's tax to come, or leaves nothing unsupported" {
  with_customer(acme => {
    two = added(acme.revise(acme.report_a_rupee_short(), 1, `{'tax':5000},{'tax':4321}`))
    expect acme.supports(two) == ["R-A for A: 5000 exact"]
      and acme.unmatched(two, line: 1) == "4321"
    expect acme.unsupported() == ["R-B 7000 unreported"]

    one = added(acme.revise(two, 1, `{'tax':18999}`))
    expect acme.supports(one) == ["R-A for A: 5000 exact", "R-B for B: 7000 exact"]
      and acme.unmatched(one) == "6999"
    expect acme.unsupported().is_empty()
  })
}

test "a lump that has unpaid invoices in place of a paid one shows the gap once they're paid" {
  with_customer(acme => {
    id = acme.report_a_rupee_short()
    acme.pay("R-C", "2026-07-10", "C", 46_666.80)
    acme.pay("R-D", "2026-07-20", "D", 28_922.40)
    expect acme.supports(id)
      == ["R-A for A: 5000 exact", "R-C for C: 4321 exact", "R-D for D: 2678 exact"]
    expect acme.unsupported() == ["R-B 7000 unreported"]
  })
}

test "a lump waits for an unpaid invoice before it's taken for a late report" {
  with_customer(acme => {
    for (number, month) in [("A", 4), ("B", 7), ("C", 8), ("D", 9)] {
      _ = acme.bill(number, "2026-0{month}-05")
      if number != "D" {
        acme.pay("R-{number}", "2026-0{month + 1}-05", number, 108_000)
      }
    }

    _ = added(acme.file(1, ""))
    expect acme.unmatched(added(acme.file(2, `{'tax':30000}`))) == "10000"
    expect acme.unsupported() == ["R-A 10000 unreported"]
  })
}

// ## Tax that's ahead of a line

// A and B are paid in March, and C is March's too. Returns the statement, which has one plain line.
fn Customer.report_march_in_a_lump(self, c_paid_on: Str) -> Int {
  @deduct_on("payment")
  @bill_and_pay("A", "2026-02-05", "2026-03-01", 30_000)
  @bill_and_pay("B", "2026-02-15", "2026-03-10", 70_000)
  @bill_and_pay("C", "2026-03-20", c_paid_on)
  added(@file(4, `{'tax':10000}`, year: "2025-26"))
}

test "on payment, a plain line neither moves to later money nor waits for an unpaid invoice" {
  with_customer(acme => {
    old_year = acme.report_march_in_a_lump(c_paid_on: "2026-04-08")
    expect acme.supports(old_year) == ["R-A for A: 3000 exact", "R-B for B: 7000 exact"]
    expect acme.unsupported() == ["R-C 10000 no_statement"]

    _ = acme.bill("D", "2026-06-20")
    new_year = added(acme.file(1, `{'tax':10000}`))
    expect acme.supports(new_year) == ["R-C for C: 10000 exact"] and acme.unsupported().is_empty()
    expect acme.unmatched(old_year) == "0" and acme.unmatched(new_year) == "0"

    acme.deduct_on("booking")
    expect acme.supports(old_year) == ["R-C for C: 10000 exact"]
      and acme.unmatched(new_year) == "10000"
  })
}

test "on payment, a plain line still reaches money that came within 7 days of its quarter" {
  with_customer(acme => {
    expect acme.supports(acme.report_march_in_a_lump(c_paid_on: "2026-04-07"))
      == ["R-C for C: 10000 exact"]
  })
}
