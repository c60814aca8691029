// Which deductions lines with names go to, as the API shows it.
import ./bodies { naming }
import ./harness { Customer, added, amounts, with_customer }
import ./replies
import ./values { Rupees }

with harness

fn on_either_setting(scene: fn(Customer)) {
  with_customer(acme => {
    acme.deduct_on(each("booking", "payment"))
    scene(acme)
  })
}

test "a name is compared exactly, and means one invoice in all years" {
  with_customer(acme => {
    acme.bill_and_pay("A", "2026-04-05", "2026-05-05")
    id = added(acme.file(1, naming("a", 10_000)))
    expect acme.unmatched(id) == "10000" and acme.unsupported() == ["R-A 10000 unreported"]

    again = acme.try_to_bill("A", "2027-04-05")
    expect again.status() == 409 and again.text_at("code") == "duplicate"

    acme.bill_and_pay("a", "2026-04-06", "2026-05-06")
    expect acme.supports(id) == ["R-a for a: 10000 named"]
    expect acme.unsupported() == ["R-A 10000 unreported"]
  })
}

// ## Instalments

// Pays the part of an invoice from which this much is withheld. The reference is like "A 05-20".
fn Customer.pay_part(self, invoice: Str, on: Str, tax: Int) {
  @pay("{invoice} {on}", "2026-{on}", invoice, Rupees(tax * 108 / 10), stated: Rupees(tax))
}

test "a line that names an invoice supports its instalments, and doesn't wait for the rest" {
  on_either_setting(acme => {
    _ = acme.bill("A", "2026-04-05")
    for on in ["05-05", "06-05"] { acme.pay_part("A", on, 2500) }
    var id = added(acme.file(1, naming("A", 5000)))
    expect acme.unsupported().is_empty() and acme.rows()[1] == "5000 5000 0 0 5000 0"

    id = added(acme.revise(id, 1, naming("A", 4999)))
    expect acme.unsupported() == ["A 06-05 1 unreported"]
    _ = added(acme.revise(id, 1, naming("A", 10_000)))
    expect acme.rows()[1] == "5000 5000 0 0 10000 5000"
  })
}

test "later instalments leave a documented quarter as it is" {
  on_either_setting(acme => {
    _ = acme.bill("A", "2026-04-01", 120_000)
    ids = [1, 2].map(quarter => added(acme.file(quarter, naming("A", 3000))))
    for month in 4..=12 { acme.pay_part("A", "{month.zero_pad(2)}-10", 1000) }
    autumn = [10, 11, 12].map(month => "A {month}-10 1000 no_statement")
    expect acme.unsupported() == autumn and acme.rows()[1] == "9000 6000 0 3000 6000 0"

    _ = added(acme.revise(ids[0], 1, ""))
    expect acme.unsupported() == [4, 5, 6].map(month => "A 0{month}-10 1000 unreported") + autumn
  })
}

test "a line takes its own quarter's instalments, and not a later payment that equals it" {
  on_either_setting(acme => {
    _ = acme.bill("A", "2026-01-05")
    for (on, tax) in [("02-05", 2500), ("03-05", 2500), ("04-20", 5000)] {
      acme.pay_part("A", on, tax)
    }

    id = added(acme.file(4, naming("A", 5000), year: "2025-26"))
    expect acme.supports(id) == ["A 02-05 for A: 2500 named", "A 03-05 for A: 2500 named"]
    expect acme.unsupported() == ["A 04-20 5000 no_statement"]

    _ = added(acme.file(1, naming("A", 5000)))
    expect acme.rows(by: "receipt") == ["5000 5000 0 0 5000 0", "5000 5000 0 0 5000 0"]
  })
}

test "a line that names two invoices takes the instalments of its quarter" {
  with_customer(acme => {
    for number in ["A", "B"] {
      _ = acme.bill(number, "2026-04-05")
      acme.pay_part(number, "05-05", 2500)
    }

    acme.pay_part("A", "07-05", 2500)
    id = added(acme.file(1, `{'tax':5000,'invoices':['A','B']}`))
    expect acme.supports(id) == ["A 05-05 for A: 2500 named", "B 05-05 for B: 2500 named"]
    expect acme.unsupported() == ["A 07-05 2500 no_statement"]
  })
}

// ## Advances

test "a line that names the final bill also supports its advance, from an earlier year" {
  with_customer(acme => {
    _ = acme.pay_ahead("ADV", "2026-03-10", 50_000)
    _ = added(acme.use_advance("ADV", acme.bill("A", "2026-08-01"), 50_000))
    acme.pay("R1", "2026-08-10", "A", 63_000)
    statement = acme.file(2, `{'tax':10500,'invoices':['A']}`)
    expect acme.supports(added(statement)) == ["ADV: 5000 named", "R1 for A: 5000 named"]
    expect amounts(statement, ["unmatched"]) == "500"
  })
}

test "a line supports an advance through any of the invoices that use it" {
  with_customer(acme => {
    _ = acme.pay_ahead("ADV", "2026-04-10", 50_000)
    for number in ["A", "B"] {
      _ = added(acme.use_advance("ADV", acme.bill(number, "2026-08-01", 25_000), 25_000))
    }

    statement = acme.file(2, "\{'tax':5000,'invoices':['{each("A", "B")}']}")
    expect acme.supports(added(statement)) == ["ADV: 2500 named"]
  })
}

test "an invoice's name reaches as much of an advance as is set against it now" {
  with_customer(acme => {
    _ = acme.pay_ahead("ADV", "2026-04-01", 50_000)
    invoice = acme.bill("A", "2026-04-10")
    advance = acme.use_advance("ADV", invoice, 50_000).int_at("advances.0.id")
    id = added(acme.file(1, naming("A", 10_000)))
    expect acme.supports(id) == ["ADV: 5000 named"] and acme.unmatched(id) == "5000"

    expect acme.delete("/invoices/{invoice}/advances/{advance}").status() == 204
    expect acme.supports(id).is_empty() and acme.unsupported() == ["ADV 5000 unreported"]

    _ = added(acme.use_advance("ADV", invoice, 20_000))
    expect acme.supports(id) == ["ADV: 2000 named"] and acme.unmatched(id) == "8000"
    expect acme.unsupported() == ["ADV 3000 unreported"]
  })
}

// A and B each have 5,000 from the advance, and 5,000 from a payment in their own month.
fn Customer.share_advance_and_pay_rest(self) {
  @share_advance(fee: 100_000)
  @pay("R-A", "2026-03-20", "A", 63_000)
  @pay("R-B", "2026-04-20", "B", 63_000)
}

test "a line for one invoice documents none of another that shares its advance" {
  with_customer(acme => {
    acme.share_advance_and_pay_rest()
    id = added(acme.file(1, naming("B", 10_000)))
    expect acme.supports(id) == ["ADV: 5000 named", "R-B for B: 5000 named"]
    expect acme.rows() == ["10000 0 0 10000 0 0", "10000 10000 0 0 10000 0"]

    _ = added(acme.revise(id, 1, naming("B", 15_000)))
    expect acme.rows() == ["10000 0 0 10000 0 0", "10000 10000 0 0 15000 5000"]
    _ = added(acme.file(4, naming("A", 10_000), year: "2025-26"))
    expect acme.rows() == ["10000 10000 0 0 10000 0", "10000 10000 0 0 15000 5000"]
  })
}

test "a line that names a shared advance, or has no names, sees all of it" {
  with_customer(acme => {
    acme.share_advance_and_pay_rest()
    (whole, basis) = each((`{'tax':10000,'advances':['ADV']}`, "named"), (`{'tax':10000}`, "exact"))
    id = added(acme.file(4, whole, year: "2025-26"))
    expect acme.supports(id) == ["ADV: 10000 {basis}"]

    _ = added(acme.revise(id, 4, `{'tax':5000,'advances':['ADV']}`, year: "2025-26"))
    expect acme.rows() == ["10000 5000 0 5000 5000 0", "10000 0 0 10000 0 0"]
  })
}

test "lines that name one invoice support its part of an advance only once" {
  with_customer(acme => {
    acme.share_advance_and_pay_rest()
    id = added(acme.file(4, "{naming("B", 10_000)},{naming("B", 10_000)}", year: "2025-26"))
    expect replies.statement(acme, id).lines.sum(line => line.unmatched) == 10_000
    expect acme.unsupported() == ["ADV 5000 unreported", "R-A 5000 unreported"]
  })
}

// ## Tax that's ahead of a line

// An advance of February pays half of A, which is April's.
fn Customer.pay_half_ahead(self) {
  _ = @pay_ahead("ADV", "2026-02-01", 50_000)
  _ = added(@use_advance("ADV", @bill("A", "2026-04-10"), 50_000))
}

test "a line that names a later invoice supports its advance, and not its payment" {
  on_either_setting(acme => {
    acme.pay_half_ahead()
    short = added(acme.file(4, naming("A", 4999), year: "2025-26"))
    expect acme.unsupported() == ["ADV 1 unreported"] and acme.unmatched(short) == "0"

    acme.pay("R", "2026-05-10", "A", 63_000)
    id = added(acme.revise(short, 4, naming("A", 5000), year: "2025-26"))
    expect acme.supports(id) == ["ADV: 5000 named"]
      and acme.unsupported() == ["R 5000 no_statement"]

    _ = added(acme.file(1, naming("A", 5000)))
    expect acme.rows(by: "receipt") == ["5000 5000 0 0 5000 0", "5000 5000 0 0 5000 0"]
  })
}

test "a line in its invoice's quarter waits, and leaves the advance to a plain line" {
  with_customer(acme => {
    acme.pay_half_ahead()
    plain = added(acme.file(4, `{'tax':5000}`, year: "2025-26"))
    named = added(acme.file(1, naming("A", 5000)))
    expect acme.supports(plain) == ["ADV: 5000 exact"] and acme.unmatched(named) == "5000"
  })
}

test "a line waits for a named invoice that it fits only if its customer deducts on booking" {
  with_customer(acme => {
    acme.bill_and_pay("C", "2026-04-05", "2026-05-05", 30_000)
    _ = acme.bill("D", "2026-06-05", 70_000)
    id = added(acme.file(1, `{'tax':7000,'invoices':['C','D']}`))
    expect acme.unsupported() == ["R-C 3000 unreported"] and acme.unmatched(id) == "7000"

    acme.deduct_on("payment")
    expect acme.supports(id) == ["R-C for C: 3000 named"] and acme.unmatched(id) == "4000"
  })
}

// ## Lines whose names overlap

fn Customer.bill_for_halves(self) {
  _ = @bill("A", "2026-04-05", 100_000)
  _ = @bill("B", "2026-04-20", 30_000)
  _ = @bill("C", "2026-07-05", 40_000)
}

// A is paid in two halves, a quarter apart, and B and C in full.
fn Customer.pay_in_halves(self, is_last_first: Bool = false) {
  var receipts = [
    ("R-A1", "2026-05-05", "A", 54_000),
    ("R-B", "2026-05-20", "B", 32_400),
    ("R-A2", "2026-07-20", "A", 54_000),
    ("R-C", "2026-08-05", "C", 43_200),
  ]
  if is_last_first { receipts.reverse() }
  for (reference, on, invoice, cash) in receipts { @pay(reference, on, invoice, Rupees(cash)) }
}

const a_with_b: Str = `{'tax':8000,'invoices':['A','B']}`
const a_with_c: Str = `{'tax':9000,'invoices':['A','C']}`

fn Customer.expect_halves_documented(self, first: Int, second: Int) {
  expect @row("2026-27", by: "receipt") == "17000 17000 0 0 17000 0"
  expect @accountant.get("/unsupported").int_at("items.size") == 0
  expect @supports(first) == ["R-A1 for A: 5000 named", "R-B for B: 3000 named"]
  expect @supports(second) == ["R-A1 for A: 5000 named", "R-C for C: 4000 named"]
  for id in [first, second] {
    expect amounts(@get("/statements/{id}"), ["unmatched"]) == "0"
  }
}

test "overlapping lines share an invoice that was paid in halves" {
  with_customer(acme => {
    acme.bill_for_halves()
    acme.pay_in_halves()
    acme.expect_halves_documented(added(acme.file(1, a_with_b)), added(acme.file(2, a_with_c)))
  })
}

test "overlapping lines are shared the same way when everything is entered backwards" {
  with_customer(acme => {
    second = added(acme.file(2, a_with_c))
    first = added(acme.file(1, a_with_b))
    acme.bill_for_halves()
    acme.pay_in_halves(is_last_first: true)
    acme.expect_halves_documented(first, second)
  })
}

test "revising one of two overlapping lines reopens only what's no longer reported" {
  with_customer(acme => {
    acme.bill_for_halves()
    acme.pay_in_halves()
    (first, second) = (added(acme.file(1, a_with_b)), added(acme.file(2, a_with_c)))

    revised = acme.revise(second, 2, `{'tax':4000,'invoices':['C']}`)
    expect revised.int_at("reopened.size") == 2
    expect amounts(revised, ["0.amount", "1.amount"], "reopened.") == "2000 3000"
    expect acme.unsupported() == ["R-A1 2000 unreported", "R-B 3000 unreported"]

    restored = acme.revise(added(revised), 2, a_with_c)
    expect restored.int_at("reopened.size") == 0
    acme.expect_halves_documented(first, added(restored))
  })
}

test "what overlapping lines have left over doesn't support an invoice that neither names" {
  with_customer(acme => {
    acme.bill_for_halves()
    acme.pay_in_halves()
    _ = acme.bill("D", "2026-04-05", 20_000)
    acme.pay("R-D", "2026-05-01", "D", 21_600)
    _ = added(acme.file(1, a_with_b))
    _ = added(acme.file(2, `{'tax':11000,'invoices':['A','C']}`))
    expect acme.unsupported() == ["R-D 2000 unreported"]
    expect acme.row("2026-27", by: "receipt") == "19000 17000 0 2000 19000 2000"
  })
}

fn charge(section: Str, amount: Int) -> Text {
  "\{'description':'Work','section':'{section}','amount':{amount}}"
}

test "overlapping lines share an invoice that's under two sections" {
  with_customer(acme => {
    for (number, day, lines, cash) in [
      ("A", 5, "{charge("194J", 50_000)},{charge("194C", 100_000)}", 143_000),
      ("B", 6, charge("194J", 30_000), 27_000),
      ("C", 7, charge("194C", 200_000), 196_000),
    ] {
      body = "\{'number':'{number}','issued_on':'2026-04-0{day}','lines':[{lines}]}"
      _ = added(acme.post("/invoices", body))
      acme.pay("R-{number}", "2026-05-0{day}", number, Rupees(cash))
    }

    _ = added(acme.file(1, `{'tax':8000,'invoices':['A','B']},{'tax':6000,'invoices':['A','C']}`))
    expect acme.row("2026-27", by: "receipt") == "14000 14000 0 0 14000 0"
  })
}

test "a line gives up an exact fit that overlapping lines need" {
  with_customer(acme => {
    for number in ["A", "B", "C"] {
      _ = acme.bill(number, "2026-04-05", 10_000)
      acme.pay("R-{number}", "2026-05-05", number, 10_800)
    }

    lines = ["B", "C", "C"].map(other => "\{'tax':1000,'invoices':['A','{other}']}")
    id = added(acme.file(1, lines.join(",")))
    expect acme.row("2026-27", by: "receipt") == "3000 3000 0 0 3000 0"
    expect acme.supports(id) == ["R-B for B: 1000 named"]
  })
}
