// These tests run the real server beside an empty database, on a simulated network and clock.
import sim
import sql
import tasks
import server/db { Schema }
import server/scenarios {
  Reply, TestClient, anonymous, as_user, becomes_true, checkpoint, kill, start,
}
import server/test_db
import ./harness {
  Customer, add_customer, added, amounts, dated, execute, hire, naming, open_office, totals,
  with_customer,
}
import ./values { Rupees }

with harness

pub fn with_server(scene: fn()) { test_db.run(main, database.Migrations.steps, scene) }

// ## Statements

test "a customer has one statement for each quarter" {
  with_customer(acme => {
    id = added(acme.file(1, `{'tax':10000.50},{'tax':2000,'invoices':['A, \'B\'','C']}`))
    statement = acme.get("/statements/{id}")
    expect amounts(statement, ["reported"]) == "12000.50"
    expect statement.text_at("lines.1.invoices.0") == `A, "B"`

    expect acme.file(1, "").status() == 409
    expect acme.file(5, "").status() == 400 and acme.file(2, "", year: "2026").status() == 400
    expect acme.file(2, `{'tax':100000000000},{'tax':1}`).status() == 400
    expect acme.get("/statements").int_at("items.size") == 1
  })
}

test "a lumped line is matched to its invoices, whichever is entered first" {
  with_customer(acme => {
    is_paid_first = each(false, true)
    if is_paid_first { acme.pay_three() }
    id = added(acme.file(1, `{'tax':5000}`))
    if not is_paid_first { acme.pay_three() }

    expect acme.supported_by(id) == ["R-A", "R-C"]
    expect amounts(acme.get("/statements/{id}"), ["unmatched"]) == "0"
  })
}

test "a line that names the final bill also supports its advance, from an earlier year" {
  with_customer(acme => {
    _ = acme.pay_ahead("ADV", "2026-03-10", 50_000)
    _ = added(acme.use_advance("ADV", acme.bill("A", "2026-08-01"), 50_000))
    acme.pay("R1", "2026-08-10", "A", 63_000)
    statement = acme.file(2, `{'tax':10500,'invoices':['A']}`)
    expect acme.supported_by(added(statement)) == ["ADV", "R1"]
    expect amounts(statement, ["unmatched"]) == "500"
  })
}

test "a line supports an advance through any of the invoices that use it" {
  with_customer(acme => {
    _ = acme.pay_ahead("ADV", "2026-04-10", 50_000)
    for number in ["A", "B"] {
      _ = added(acme.use_advance("ADV", acme.bill(number, "2026-08-01", 25_000), 25_000))
    }

    statement = acme.file(2, "\{'tax':5000,'invoices':['{each("A", "B")}']}")
    expect acme.supported_by(added(statement)) == ["ADV"]
  })
}

test "tax that's reported before the invoice is paid waits for that payment" {
  with_customer(acme => {
    _ = acme.bill("OLD", "2026-04-05")
    acme.pay("R-OLD", "2026-05-10", "OLD", 108_000)
    id = added(acme.file(2, `{'tax':10000}`))
    expect acme.supported_by(id) == ["R-OLD"]

    _ = acme.bill("NEW", "2026-09-25")
    expect acme.supported_by(id).is_empty()
    acme.pay("R-NEW", "2026-10-20", "NEW", 108_000)
    expect acme.supported_by(id) == ["R-NEW"]
  })
}

// ## Unsupported deductions

test "a deduction is unsupported until a statement reports it, even a later quarter's" {
  with_customer(acme => {
    acme.pay_three()
    expect acme.unsupported()
      == ["R-A 1000 no_statement", "R-B 2000 no_statement", "R-C 4000 no_statement"]
    _ = added(acme.file(1, `{'tax':5000}`))
    expect acme.unsupported() == ["R-B 2000 unreported"]
    _ = added(acme.file(2, `{'tax':1500}`))
    expect acme.unsupported() == ["R-B 500 unreported"]

    expect acme.get("/deductions?year=2026-27").text_at("items.0.status") == "documented"
    expect acme.get("/deductions?year=2025-26").int_at("items.size") == 0
  })
}

test "a manager gets their own customers' unsupported deductions, and nobody else's" {
  with_server(() => {
    (asha, meera) = (open_office(), hire("meera", "manager"))
    (acme, bharat) = (add_customer(asha, manager_id: meera.id), add_customer(asha, "DELB54321C"))
    acme.pay_three()
    _ = acme.pay_ahead("ADV", "2026-07-01", 500)
    _ = added(acme.file(1, `{'tax':5000}`))
    bharat.pay_three()
    expect bharat.unsupported().size == 3

    hers = meera.client.get("/unsupported")
    expect hers.int_at("items.size") == 1 and asha.get("/unsupported").int_at("items.size") == 2
    expect amounts(hers, ["deductions", "unsupported", "unreported"], "items.0.") == "2 2050 2000"
    expect meera.client.get("/customers/{acme.id}/deductions").int_at("items.size") == 4
    expect meera.client.get("/customers/{bharat.id}/deductions").status() == 404
  })
}

// ## Revised statements

test "a revision reopens what it no longer supports, and a later one can close it again" {
  with_customer(acme => {
    acme.pay_three()
    original = added(acme.file(1, `{'tax':7000}`))
    expect acme.unsupported().is_empty()

    revised = acme.revise(original, 1, `{'tax':1000},{'tax':3500,'invoices':['C']}`)
    expect acme.unsupported() == ["R-B 2000 unreported", "R-C 500 unreported"]
    expect revised.int_at("revision") == 1 and revised.int_at("reopened.size") == 2
    expect amounts(revised, ["0.amount", "1.amount"], "reopened.") == "2000 500"
    expect acme.get("/statements/{original}").json_at("is_current") == "false"
    expect acme.supported_by(original).is_empty()

    emptied = added(acme.revise(added(revised), 1, ""))
    expect acme.unsupported().size == 3
    expect acme.revise(emptied, 1, `{'tax':7000}`).int_at("reopened.size") == 0
    expect acme.unsupported().is_empty()
  })
}

test "a revision replaces only its own quarter's current statement" {
  with_customer(acme => {
    (first, second) = (added(acme.file(1, "")), added(acme.file(2, "")))
    expect acme.revise(second, 1, "").status() == 409 and acme.revise(first, 3, "").status() == 409

    statuses = tasks.map_index(2, _ => acme.revise(first, 1, "").status())
    expect statuses.sorted() == [201, 409]
    expect acme.get("/statements").int_at("items.size") == 3
  })
}

test "whatever fails, a revision takes effect entirely or not at all" {
  set_time_limit(5m)
  with_customer(acme => {
    acme.pay_three()
    original = added(acme.file(1, `{'tax':7000}`))
    reply = simulate(() => acme.revise(original, 1, `{'tax':5000}`))

    is_revised = acme.get("/statements").int_at("items.size") == 2
    if reply.end is :status(201) { expect is_revised }
    expect acme.unsupported().join(",") == if is_revised { "R-B 2000 unreported" } else { "" }
  })
}

// ## Years

test "the controller sees what's documented for each year, and for each customer in it" {
  with_customer(acme => {
    chitra = hire("chitra", "controller").client
    bharat = add_customer(acme.accountant, "DELB54321C")
    acme.pay_three()
    _ = added(acme.revise(added(acme.file(1, `{'tax':7000}`)), 1, `{'tax':5000}`))

    // This advance of 2025-26 is reported in 2026-27, along with 100 that matches nothing.
    _ = bharat.pay_ahead("ADV", "2026-03-31", 5000)
    _ = added(bharat.file(1, `{'tax':600}`))

    all = chitra.get("/years")
    expect all.text_at("items.0.year") == "2025-26" and totals(all, 0) == "500 500 500 0 0 0"
    expect all.text_at("items.1.year") == "2026-27"
      and totals(all, 1) == "7000 5000 0 2000 5600 100"

    year = chitra.get("/years/2026-27")
    expect year.int_at("items.0.customer_id") == acme.id
    expect totals(year, 0) == "7000 5000 0 2000 5000 0" and totals(year, 1) == "0 0 0 0 600 100"
    expect chitra.get("/years/2030-31").int_at("items.size") == 0
    expect chitra.get("/years/2026").status() == 404
    expect hire("meera", "manager").client.get("/years").status() == 403
  })
}

// ## Years by invoice

// Returns the statement.
fn Customer.pay_march_bill_in_april(self) -> Int {
  @bill_and_pay("A", "2026-03-20", "2026-04-20")
  added(@file(4, naming("A", 10_000), year: "2025-26"))
}

fn Customer.report_march_bill_late(self) {
  _ = added(@revise(@pay_march_bill_in_april(), 4, "", year: "2025-26"))
  _ = added(@file(1, "{naming("A", 6000)},{naming("Z", 500)}"))
}

fn Customer.pay_two_years_at_once(self) {
  _ = @bill("A", "2026-03-31")
  _ = @bill("B", "2026-04-01", 50_000)
  _ = @bill("C", "2026-03-01", 70_000)
  payments = `[{'invoice':'A','cash':108000},{'invoice':'B','cash':54000}]`
  _ = added(
    @post("/receipts", "\{'reference':'R','received_on':'2026-05-10','payments':{payments}}")
  )
}

fn Customer.pay_half_in_each_year(self) {
  _ = @bill("A", "2026-02-10")
  for on in ["2026-03-10", "2026-04-10"] {
    payments = `[{'invoice':'A','cash':54000,'stated':5000}]`
    _ = added(
      @post("/receipts", "\{'reference':'{on}','received_on':'{on}','payments':{payments}}")
    )
  }

  _ = added(@file(4, naming("A", 5000), year: "2025-26"))
}

fn Customer.pay_ahead_for_april_bill(self) {
  _ = @pay_ahead("ADV", "2026-03-10", 40_000)
  _ = added(@file(4, `{'tax':4000,'advances':['ADV']}`, year: "2025-26"))
  _ = added(@use_advance("ADV", @bill("A", "2026-04-10"), 40_000))
  @pay("R", "2026-05-10", "A", 72_000)
}

test "a March bill that's paid in April counts in the earlier year only by invoice" {
  with_customer(acme => {
    _ = acme.pay_march_bill_in_april()
    expect acme.rows() == ["10000 10000 0 0 10000 0", "no row"]
    for query in ["by=receipt", ""] {
      expect acme.rows(query) == ["0 0 0 0 10000 0", "10000 10000 10000 0 0 0"]
    }
  })
}

test "support goes with the tax, and what's reported stays in its statement's year" {
  with_customer(acme => {
    acme.report_march_bill_late()
    expect acme.rows() == ["10000 6000 6000 4000 0 0", "0 0 0 0 6500 500"]
    expect acme.get("/deductions?year=2026-27").text_at("items.0.invoice") == "A"
  })
}

test "one receipt's tax counts in each invoice's year, whenever the customer deducts" {
  with_customer(acme => {
    acme.pay_two_years_at_once()
    expected: List<Text> = ["10000 0 0 10000 0 0", "5000 0 0 5000 0 0"]
    expect acme.rows() == expected
    acme.deduct_on("payment")
    expect acme.rows() == expected
  })
}

test "instalments from two years count in their invoice's" {
  with_customer(acme => {
    acme.pay_half_in_each_year()
    expect acme.rows() == ["10000 5000 0 5000 5000 0", "no row"]
  })
}

test "an advance's tax and its support count in the year of the invoice that uses it" {
  with_customer(acme => {
    acme.pay_ahead_for_april_bill()
    expect acme.rows() == ["0 0 0 0 4000 0", "10000 4000 4000 6000 0 0"]
  })
}

test "the years by invoice add up all customers, and are paged and guarded like those by receipt" {
  with_customer(acme => {
    (asha, meera) = (acme.accountant, hire("meera", "manager").client)
    acme.report_march_bill_late()
    add_customer(asha, "MUMA00003B").pay_two_years_at_once()
    add_customer(asha, "MUMA00004B").pay_half_in_each_year()
    add_customer(asha, "MUMA00005B").pay_ahead_for_april_bill()

    chitra = hire("chitra", "controller").client
    all = chitra.get("/years?by=invoice")
    expect all.int_at("items.size") == 2
    expect totals(all, 0) == "30000 11000 6000 19000 9000 0"
    expect totals(all, 1) == "15000 4000 4000 11000 6500 500"

    first = chitra.get("/years?by=invoice&limit=1")
    second = chitra.get("/years?by=invoice&limit=1&after={first.text_at("next")}")
    for at, page in [first, second] {
      expect page.int_at("items.size") == 1 and totals(page, 0) == totals(all, at)
      expect page.text_at("items.0.year") == ["2025-26", "2026-27"][at]
    }

    for path in ["/years", "/years/2026-27"] {
      for bad in ["quarter", "Invoice", ""] { expect chitra.get("{path}?by={bad}").status() == 400 }
      expect meera.get("{path}?by=invoice").status() == 403
    }
  })
}

test "an invoice's year runs from April to March, in any century" {
  with_customer(acme => {
    _ = acme.accountant.post("/rates", `{"section":"194J","percent":10,"starts_on":"1001-01-01"}`)
    for (on, year) in [
      ("1001-01-01", "1000-01"),
      ("2024-02-29", "2023-24"),
      ("2100-03-31", "2099-00"),
      ("2100-04-01", "2100-01"),
      ("9998-12-31", "9998-99"),
    ] {
      acme.bill_and_pay(on, on, "2026-05-10")
      expect acme.row(year) == "10000 0 0 10000 0 0"
    }
  })
}

test "the tax of an advance that's on no invoice stays in its receipt's year" {
  with_customer(acme => {
    _ = acme.pay_ahead("ADV", "2026-03-10", 40_000)
    expect acme.rows() == ["4000 0 0 4000 0 0", "no row"]
    _ = added(acme.use_advance("ADV", acme.bill("A", "2026-04-10"), 10_000))
    expect acme.rows() == ["3000 0 0 3000 0 0", "1000 0 0 1000 0 0"]
    _ = added(acme.use_advance("ADV", acme.bill("B", "2026-05-10"), 30_000))
    expect acme.rows() == ["no row", "4000 0 0 4000 0 0"]
  })
}

test "an advance's support fills its earliest year first, and earlier statements go first" {
  with_customer(acme => {
    acme.spread_advance()
    _ = added(acme.file(1, `{'tax':6000}`))
    expect acme.rows() == ["5000 5000 5000 0 0 0", "5000 1000 0 4000 6000 0"]
    _ = added(acme.file(4, `{'tax':3000}`, year: "2025-26"))
    expect acme.rows() == ["5000 5000 2000 0 3000 0", "5000 4000 0 1000 6000 0"]
  })
}

test "a line that names one of an advance's invoices documents that invoice's year" {
  with_customer(acme => {
    acme.spread_advance()
    id = added(acme.file(1, naming("B", 5000)))
    expect acme.rows() == ["5000 0 0 5000 0 0", "5000 5000 0 0 5000 0"]
    _ = added(acme.revise(id, 1, naming("A", 5000)))
    expect acme.rows() == ["5000 5000 5000 0 0 0", "5000 0 0 5000 5000 0"]
  })
}

test "what the named invoice's part has no room for documents nothing else of its advance" {
  with_customer(acme => {
    acme.spread_advance()
    id = added(acme.file(1, each(naming("B", 7000), "{naming("B", 3000)},{naming("B", 4000)}")))
    expect acme.rows() == ["5000 0 0 5000 0 0", "5000 5000 0 0 7000 2000"]

    // The earlier statement comes first, which leaves 1,000 of the later one unmatched.
    _ = added(acme.revise(id, 1, naming("B", 4000)))
    _ = added(acme.file(4, naming("B", 2000), year: "2025-26"))
    expect acme.rows() == ["5000 0 0 5000 2000 0", "5000 5000 2000 0 4000 1000"]
  })
}

test "a line that names an advance and an invoice documents that invoice's year first" {
  with_customer(acme => {
    acme.spread_advance()
    id = added(acme.file(4, `{'tax':7000,'invoices':['B'],'advances':['ADV']}`, year: "2025-26"))
    expect acme.rows() == ["5000 2000 0 3000 7000 0", "5000 5000 5000 0 0 0"]
    expect acme.supported_by(id) == ["ADV"]

    // It leaves the part to a line that has only the invoice's name.
    _ = added(acme.file(1, naming("B", 3000)))
    expect acme.rows() == ["5000 5000 0 0 7000 0", "5000 5000 2000 0 3000 0"]
  })
}

test "a line that names invoices of two years documents the earlier year first" {
  with_customer(acme => {
    acme.spread_advance()
    _ = added(acme.file(1, `{'tax':6000,'invoices':['B','A','A']}`))
    expect acme.rows() == ["5000 5000 5000 0 0 0", "5000 1000 0 4000 6000 0"]
  })
}

// The books of `spread_advance`, without GST. A line of 7,000 for B supports that much of the
// advance.
const supported_as_a_whole: Sql = """
  do $$ begin
  insert into customer (name, tan) values ('Acme', 'MUMA12345B');
  insert into invoice (customer_id, number, issued_on, total, tax, cash, withheld, open, tax_to_come)
    values (1, 'A', '2026-03-20', 50000, 5000, 45000, 5000, 0, 0),
      (1, 'B', '2026-04-20', 50000, 5000, 45000, 5000, 0, 0);
  insert into invoice_line select 1, id, 1, 'Fees', '194J', 10, total, 0 from invoice;
  insert into receipt (customer_id, reference, received_on, year, quarter)
    values (1, 'ADV', '2026-03-10', '2025-26', 4);
  insert into payment (customer_id, receipt_id, cash, withheld) values (1, 1, 90000, 10000);
  insert into advance_use (customer_id, invoice_id, advance_id, cash, withheld)
    select 1, id, 1, 45000, 5000 from invoice order by id;
  insert into statement (customer_id, year, quarter) values (1, '2026-27', 1);
  insert into statement_line values (1, 1, 1, 7000, array['B'], array[]::text[]);
  insert into support (customer_id, statement_id, line, payment_id, amount, basis)
    values (1, 1, 1, 1, 7000, 'named');
  end $$
  """

test "a line that an earlier build let reach all of an advance keeps to its part from the start" {
  test_db.run(main, database.Migrations.steps[..25], inserts: [supported_as_a_whole], () => {
    acme = Customer { id: 1, accountant: hire("asha", "accountant").client }
    expect acme.rows() == ["5000 0 0 5000 0 0", "5000 5000 0 0 7000 2000"]
  })
}

// ## Lines whose names overlap

fn Customer.bill_for_halves(self) {
  _ = @bill("A", "2026-04-05", 100_000)
  _ = @bill("B", "2026-04-20", 30_000)
  _ = @bill("C", "2026-07-05", 40_000)
}

// A is paid in two halves, a quarter apart, and B and C in full.
fn Customer.pay_in_halves(self, is_last_first: Bool = false) {
  var receipts = [
    ("R-A1", "2026-05-05", "A", 54_000),
    ("R-B", "2026-05-20", "B", 32_400),
    ("R-A2", "2026-07-20", "A", 54_000),
    ("R-C", "2026-08-05", "C", 43_200),
  ]
  if is_last_first { receipts.reverse() }
  for (reference, on, invoice, cash) in receipts { @pay(reference, on, invoice, Rupees(cash)) }
}

const a_with_b: Str = `{'tax':8000,'invoices':['A','B']}`
const a_with_c: Str = `{'tax':9000,'invoices':['A','C']}`

fn Customer.expect_halves_documented(self, first: Int, second: Int) {
  expect @year() == "17000 17000 0 0 17000 0"
  expect @accountant.get("/unsupported").int_at("items.size") == 0
  expect @shares(first) == ["A 5000 named", "B 3000 named"]
  expect @shares(second) == ["A 5000 named", "C 4000 named"]
  for id in [first, second] {
    expect amounts(@get("/statements/{id}"), ["unmatched"]) == "0"
  }
}

test "overlapping lines share an invoice that was paid in halves" {
  with_customer(acme => {
    acme.bill_for_halves()
    acme.pay_in_halves()
    acme.expect_halves_documented(added(acme.file(1, a_with_b)), added(acme.file(2, a_with_c)))
  })
}

test "overlapping lines are shared the same way when everything is entered backwards" {
  with_customer(acme => {
    second = added(acme.file(2, a_with_c))
    first = added(acme.file(1, a_with_b))
    acme.bill_for_halves()
    acme.pay_in_halves(is_last_first: true)
    acme.expect_halves_documented(first, second)
  })
}

test "revising one of two overlapping lines reopens only what's no longer reported" {
  with_customer(acme => {
    acme.bill_for_halves()
    acme.pay_in_halves()
    (first, second) = (added(acme.file(1, a_with_b)), added(acme.file(2, a_with_c)))

    revised = acme.revise(second, 2, `{'tax':4000,'invoices':['C']}`)
    expect revised.int_at("reopened.size") == 2
    expect amounts(revised, ["0.amount", "1.amount"], "reopened.") == "2000 3000"
    expect acme.unsupported() == ["R-A1 2000 unreported", "R-B 3000 unreported"]

    restored = acme.revise(added(revised), 2, a_with_c)
    expect restored.int_at("reopened.size") == 0
    acme.expect_halves_documented(first, added(restored))
  })
}

test "what overlapping lines have left over doesn't support an invoice that neither names" {
  with_customer(acme => {
    acme.bill_for_halves()
    acme.pay_in_halves()
    _ = acme.bill("D", "2026-04-05", 20_000)
    acme.pay("R-D", "2026-05-01", "D", 21_600)
    _ = added(acme.file(1, a_with_b))
    _ = added(acme.file(2, `{'tax':11000,'invoices':['A','C']}`))
    expect acme.unsupported() == ["R-D 2000 unreported"]
    expect acme.year() == "19000 17000 0 2000 19000 2000"
  })
}

fn charge(section: Str, amount: Int) -> Text {
  "\{'description':'Work','section':'{section}','amount':{amount}}"
}

test "overlapping lines share an invoice that's under two sections" {
  with_customer(acme => {
    for (number, day, lines, cash) in [
      ("A", 5, "{charge("194J", 50_000)},{charge("194C", 100_000)}", 143_000),
      ("B", 6, charge("194J", 30_000), 27_000),
      ("C", 7, charge("194C", 200_000), 196_000),
    ] {
      body = "\{'number':'{number}','issued_on':'2026-04-0{day}','lines':[{lines}]}"
      _ = added(acme.post("/invoices", body))
      acme.pay("R-{number}", "2026-05-0{day}", number, Rupees(cash))
    }

    _ = added(acme.file(1, `{'tax':8000,'invoices':['A','B']},{'tax':6000,'invoices':['A','C']}`))
    expect acme.year() == "14000 14000 0 0 14000 0"
  })
}

test "a line gives up an exact fit that overlapping lines need" {
  with_customer(acme => {
    for number in ["A", "B", "C"] {
      _ = acme.bill(number, "2026-04-05", 10_000)
      acme.pay("R-{number}", "2026-05-05", number, 10_800)
    }

    lines = ["B", "C", "C"].map(other => "\{'tax':1000,'invoices':['A','{other}']}")
    id = added(acme.file(1, lines.join(",")))
    expect acme.year() == "3000 3000 0 0 3000 0"
    expect acme.shares(id) == ["B 1000 named"]
  })
}

// Invoices A, B and C each withheld 1,000. The line that names A and B took A, which left one of
// the two that name A and C with nothing.
const matched_by_earlier_rules: Sql = """
  do $$ begin
  insert into customer (name, tan) values ('Acme', 'MUMA12345B');
  insert into invoice (customer_id, number, issued_on, total, tax, cash, withheld, open, tax_to_come)
    select 1, number, '2026-04-05', 10000, 1000, 9000, 1000, 0, 0
    from unnest(array['A', 'B', 'C']) number;
  insert into invoice_line select 1, id, 1, 'Fees', '194J', 10, 10000, 0 from invoice;
  insert into receipt (customer_id, reference, received_on, year, quarter)
    values (1, 'R', '2026-05-05', '2026-27', 1);
  insert into payment (customer_id, receipt_id, invoice_id, cash, withheld)
    select 1, 1, id, 9000, 1000 from invoice order by id;
  insert into statement (customer_id, year, quarter) values (1, '2026-27', 1);
  insert into statement_line select 1, 1, line, 1000, array['A', other], array[]::text[]
    from (values (1, 'B'), (2, 'C'), (3, 'C')) lines (line, other);
  insert into support (customer_id, statement_id, line, payment_id, amount, basis)
    values (1, 1, 1, 1, 1000, 'named'), (1, 1, 2, 3, 1000, 'named');
  end $$
  """

test "overlapping lines that an earlier build saved are shared out at the start" {
  test_db.run(main, database.Migrations.steps[..17], inserts: [matched_by_earlier_rules], () => {
    acme = Customer { id: 1, accountant: hire("asha", "accountant").client }
    expect acme.year() == "3000 3000 0 0 3000 0" and acme.shares(1) == ["B 1000 named"]
    expect test_db.rows("select * from to_rematch").is_empty()
  })
}

// Invoice 0 withheld 1,00,000, and the 20 after it 1,001 to 1,020. A line reports just those 20,
// but it was taken for a part of the first.
const lump_that_was_missed: Sql = """
  do $$ begin
  insert into customer (name, tan) values ('Acme', 'MUMA12345B');
  insert into invoice (customer_id, number, issued_on, total, tax, cash, withheld, open, tax_to_come)
    select 1, n, '2026-04-05', tax * 10, tax, tax * 9, tax, 0, 0
    from (select n, case n when 0 then 100000 else 1000 + n end as tax from generate_series(0, 20) n) taxes;
  insert into invoice_line select 1, id, 1, 'Fees', '194J', 10, total, 0 from invoice;
  insert into receipt (customer_id, reference, received_on, year, quarter)
    values (1, 'R', '2026-05-05', '2026-27', 1);
  insert into payment (customer_id, receipt_id, invoice_id, cash, withheld)
    select 1, 1, id, cash, withheld from invoice order by id;
  insert into statement (customer_id, year, quarter) values (1, '2026-27', 1);
  insert into statement_line values (1, 1, 1, 20210, array[]::text[], array[]::text[]);
  insert into support (customer_id, statement_id, line, payment_id, amount, basis)
    values (1, 1, 1, 1, 20210, 'oldest_first');
  end $$
  """

test "a lump that an earlier build missed is found at the start" {
  test_db.run(main, database.Migrations.steps[..18], inserts: [lump_that_was_missed], () => {
    acme = Customer { id: 1, accountant: hire("asha", "accountant").client }
    expect acme.unsupported() == ["R 100000 unreported"]
  })
}

// Each invoice is for 500 and 90 of GST, and each advance withheld 100 of 1,000. Advance 1 left
// invoice 1 expecting the 9 that it wasted on invoice 2. Invoices 3 and 4 each have a credit note
// for 100, which came before the one's advance and after the other's.
const split_by_earlier_rules: Sql = """
  do $$ begin
  insert into customer (name, tan) values ('Acme', 'MUMA12345B');
  insert into invoice
      (customer_id, number, issued_on, total, tax, cash, withheld, credits, open, tax_to_come)
    values (1, '1', '2026-04-05', 590, 50, 369, 41, 0, 180, 9),
      (1, '2', '2026-04-05', 590, 50, 531, 59, 0, 0, 0),
      (1, '3', '2026-04-05', 590, 50, 410, 40, 100, 40, 0),
      (1, '4', '2026-04-05', 590, 50, 405, 45, 100, 40, 0);
  insert into invoice_line select 1, id, 1, 'Fees', '194J', 10, 500, 90 from invoice;
  insert into credit_note (customer_id, invoice_id, line, number, issued_on, amount, gst)
    select 1, id, 1, id, '2026-04-05', 100, 0 from invoice where id > 2;
  insert into receipt (customer_id, reference, received_on, year, quarter)
    select 1, n, '2026-04-01', '2026-27', 1 from generate_series(1, 3) n;
  insert into payment (customer_id, receipt_id, cash, withheld)
    select 1, id, 900, 100 from receipt order by id;
  insert into advance_use (customer_id, invoice_id, advance_id, cash, withheld)
    select 1, id, greatest(id - 1, 1), cash, withheld from invoice order by id;
  end $$
  """

test "tax that an earlier build wasted is passed on at the start, and other splits stay" {
  test_db.run(main, database.Migrations.steps[..19], inserts: [split_by_earlier_rules], () => {
    acme = Customer { id: 1, accountant: hire("asha", "accountant").client }
    expect [1, 2, 3, 4].map(id => acme.balance(id))
      == ["360 50 0 180", "540 50 0 0", "410 40 100 40", "405 45 100 40"]
    expect amounts(acme.get("/invoices/1"), ["tax_to_come"]) == "0"
  })
}

// Three customers each withheld 1,000 and reported it by name, but the support is missing.
const three_to_rematch: Sql = """
  do $$ begin
  insert into customer (name, tan) select 'Acme', 'MUMA1234' || n || 'B' from generate_series(1, 3) n;
  insert into invoice (customer_id, number, issued_on, total, tax, cash, withheld, open, tax_to_come)
    select id, 'A', '2026-04-05', 10000, 1000, 9000, 1000, 0, 0 from customer order by id;
  insert into invoice_line select customer_id, id, 1, 'Fees', '194J', 10, 10000, 0 from invoice;
  insert into receipt (customer_id, reference, received_on, year, quarter)
    select id, 'R', '2026-05-05', '2026-27', 1 from customer order by id;
  insert into payment (customer_id, receipt_id, invoice_id, cash, withheld)
    select id, id, id, 9000, 1000 from customer order by id;
  insert into statement (customer_id, year, quarter) select id, '2026-27', 1 from customer order by id;
  insert into statement_line select id, id, 1, 1000, array['A'], array[]::text[] from customer;
  insert into to_rematch select id from customer;
  end $$
  """

// Each trouble is the second customer's alone.
type Trouble = refused_write | refused_commit | unreadable_year | oversized_amount

table Trouble.cause(self) -> Sql {
  :refused_write    => "alter table support add constraint trouble check (customer_id <> 2)"
  :refused_commit   => """
    alter table support add constraint trouble foreign key (customer_id) references trouble
      deferrable initially deferred
    """
  :unreadable_year  => "update statement set year = 'last year' where customer_id = 2"
  :oversized_amount => "update statement_line set tax = 200000000000 where customer_id = 2"
}

fn end_trouble() {
  execute("alter table support drop constraint if exists trouble")
  execute("update statement set year = '2026-27'")
  execute("update statement_line set tax = 1000")
}

fn start_serving() {
  start([])
  expect becomes_true(10s, () => anonymous().get("/healthz").end is :status(200))
}

fn still_listed() -> List<Text?> {
  test_db.rows("select customer_id from to_rematch").map(row => row[0])
}

test "a customer whose matching fails at the start stays listed, and holds up nobody else" {
  trouble = each(Trouble.all)
  inserts: List<Sql> = [
    three_to_rematch,
    "create table trouble (id bigint primary key)",
    "insert into trouble values (1), (3)",
    trouble.cause(),
  ]
  test_db.run(main, database.Migrations.steps, autostart: false, inserts: inserts, () => {
    since = checkpoint()
    start_serving()
    asha = hire("asha", "accountant").client
    chased = asha.get("/unsupported")
    expect chased.int_at("items.size") == 1 and chased.int_at("items.0.customer_id") == 2
    expect still_listed() == ["2"]
    expect since.was_logged("couldn't match customer 2's books again")

    end_trouble()
    kill()
    start_serving()
    expect asha.get("/unsupported").int_at("items.size") == 0 and still_listed().is_empty()
  })
}

// ## Waiting for tax that's still to come

// A and B withheld 5,000 and 7,000. C and D are unpaid, with 4,321 and 2,678 to come, so with A's
// they happen to make 11,999. Returns the statement that reports that.
fn Customer.report_a_rupee_short(self) -> Int {
  _ = @bill("A", "2026-04-05", 50_000)
  _ = @bill("B", "2026-04-20", 70_000)
  _ = @bill("C", "2026-06-10", 43_210)
  _ = @bill("D", "2026-06-20", 26_780)
  @pay("R-A", "2026-05-05", "A", 54_000)
  @pay("R-B", "2026-05-20", "B", 75_600)
  added(@file(1, `{'tax':11999}`))
}

test "a line that's a rupee short leaves one rupee unreported, whatever is unpaid" {
  with_customer(acme => {
    id = acme.report_a_rupee_short()
    expect acme.unsupported() == ["R-B 1 unreported"]
    expect acme.shares(id) == ["A 5000 oldest_first", "B 6999 oldest_first"]
    expect acme.unmatched(id) == "0"
  })
}

test "a line waits if it's exactly one invoice's tax to come, or leaves nothing unsupported" {
  with_customer(acme => {
    two = added(acme.revise(acme.report_a_rupee_short(), 1, `{'tax':5000},{'tax':4321}`))
    expect acme.shares(two) == ["A 5000 exact"] and acme.unmatched(two, line: 1) == "4321"
    expect acme.unsupported() == ["R-B 7000 unreported"]

    one = added(acme.revise(two, 1, `{'tax':18999}`))
    expect acme.shares(one) == ["A 5000 exact", "B 7000 exact"] and acme.unmatched(one) == "6999"
    expect acme.unsupported().is_empty()
  })
}

test "a lump that has unpaid invoices in place of a paid one shows the gap once they're paid" {
  with_customer(acme => {
    id = acme.report_a_rupee_short()
    acme.pay("R-C", "2026-07-10", "C", 46_666.80)
    acme.pay("R-D", "2026-07-20", "D", 28_922.40)
    expect acme.shares(id) == ["A 5000 exact", "C 4321 exact", "D 2678 exact"]
    expect acme.unsupported() == ["R-B 7000 unreported"]
  })
}

test "a lump waits for an unpaid invoice before it's taken for a late report" {
  with_customer(acme => {
    for (number, month) in [("A", 4), ("B", 7), ("C", 8), ("D", 9)] {
      _ = acme.bill(number, "2026-0{month}-05")
      if number != "D" {
        acme.pay("R-{number}", "2026-0{month + 1}-05", number, 108_000)
      }
    }

    _ = added(acme.file(1, ""))
    expect acme.unmatched(added(acme.file(2, `{'tax':30000}`))) == "10000"
    expect acme.unsupported() == ["R-A 10000 unreported"]
  })
}

// The books of `report_a_rupee_short`, without GST, with the line waiting for C and D.
const waited_too_soon: Sql = """
  do $$ begin
  insert into customer (name, tan) values ('Acme', 'MUMA12345B');
  insert into invoice (customer_id, number, issued_on, total, tax, cash, withheld, open, tax_to_come)
    values (1, 'A', '2026-04-05', 50000, 5000, 45000, 5000, 0, 0),
      (1, 'B', '2026-04-20', 70000, 7000, 63000, 7000, 0, 0),
      (1, 'C', '2026-06-10', 43210, 4321, 0, 0, 43210, 4321),
      (1, 'D', '2026-06-20', 26780, 2678, 0, 0, 26780, 2678);
  insert into invoice_line select 1, id, 1, 'Fees', '194J', 10, total, 0 from invoice;
  insert into receipt (customer_id, reference, received_on, year, quarter)
    values (1, 'R', '2026-05-20', '2026-27', 1);
  insert into payment (customer_id, receipt_id, invoice_id, cash, withheld)
    select 1, 1, id, cash, withheld from invoice where cash > 0 order by id;
  insert into statement (customer_id, year, quarter) values (1, '2026-27', 1);
  insert into statement_line values (1, 1, 1, 11999, array[]::text[], array[]::text[]);
  insert into support (customer_id, statement_id, line, payment_id, amount, basis)
    values (1, 1, 1, 1, 5000, 'exact');
  end $$
  """

test "a line that an earlier build left waiting supports its quarter from the start" {
  test_db.run(main, database.Migrations.steps[..21], inserts: [waited_too_soon], () => {
    acme = Customer { id: 1, accountant: hire("asha", "accountant").client }
    expect acme.unsupported() == ["R 1 unreported"]
  })
}

// ## Invoices that an earlier build settled

// Each invoice is for 1,00,000 and 18,000 of GST, and has a credit note for a tenth. The first
// customer took theirs before it was issued, and was given 1,000 too much tax. The second ignored
// theirs, and was given none.
const settled_by_dates: Sql = """
  do $$ begin
  insert into customer (name, tan) values ('Acme', 'MUMA12345B'), ('Bharat', 'DELB54321C');
  insert into invoice
      (customer_id, number, issued_on, total, tax, cash, withheld, credits, open, tax_to_come)
    values (1, 'A', '2026-04-05', 118000, 10000, 97200, 10000, 11800, -1000, 0),
      (2, 'A', '2026-04-05', 118000, 10000, 108000, 0, 11800, -1800, 0);
  insert into invoice_line select id, id, 1, 'Fees', '194J', 10, 100000, 18000 from invoice;
  insert into credit_note (customer_id, invoice_id, line, number, issued_on, amount, gst)
    values (1, 1, 1, 'C', '2026-05-20', 10000, 1800), (2, 2, 1, 'C', '2026-04-20', 10000, 1800);
  insert into receipt (customer_id, reference, received_on, year, quarter)
    select id, 'R', '2026-05-05', '2026-27', 1 from customer order by id;
  insert into payment (customer_id, receipt_id, invoice_id, cash, withheld)
    select id, id, id, cash, withheld from invoice order by id;
  insert into statement (customer_id, year, quarter) values (1, '2026-27', 1);
  insert into statement_line values (1, 1, 1, 9500, array['A'], array[]::text[]);
  insert into support (customer_id, statement_id, line, payment_id, amount, basis)
    values (1, 1, 1, 1, 9500, 'named');
  end $$
  """

test "tax that an earlier build invented or erased is put right at the start" {
  test_db.run(main, database.Migrations.steps[..22], inserts: [settled_by_dates], () => {
    accountant = hire("asha", "accountant").client
    (acme, bharat) = (Customer { id: 1, accountant }, Customer { id: 2, accountant })
    expect acme.balance(1) == "97200 9000 11800 0" and acme.shares(1) == ["A 9000 named"]
    expect bharat.balance(2) == "108000 10000 11800 -11800"
    expect bharat.unsupported() == ["R 10000 no_statement"]
    expect test_db.rows("select * from to_settle").is_empty()
  })
}

test "an invoice that can't be settled at the start is settled by its customer's next change" {
  inserts: List<Sql> = [
    settled_by_dates,
    "alter table payment add constraint trouble check (withheld <> 9000)",
  ]
  test_db.run(main, database.Migrations.steps[..22], inserts: inserts, () => {
    acme = Customer { id: 1, accountant: open_office() }
    expect acme.balance(1) == "97200 10000 11800 -1000"

    execute("alter table payment drop constraint trouble")
    _ = acme.bill("B", "2026-06-01")
    expect acme.balance(1) == "97200 9000 11800 0"
  })
}

// ## When a customer deducts

test "a deduction is dated by its receipt, or on booking by its invoice if that came first" {
  with_customer(acme => {
    (a, _) = (acme.bill("A", "2026-04-05"), acme.bill("B", "2026-08-05"))
    acme.pay("R-B", "2026-07-01", "B", 108_000)
    _ = acme.pay_ahead("ADV", "2026-07-02", 40_000)
    _ = added(acme.use_advance("ADV", a, 40_000))
    acme.pay("R-A", "2026-07-03", "A", 72_000)
    expect acme.deducted_on() == ["R-B 2026-07-01", "ADV 2026-07-02", "R-A 2026-04-05"]
    expect acme.get("/deductions").int_at("items.2.quarter") == 2

    acme.deduct_on("payment")
    expect acme.deducted_on() == ["R-B 2026-07-01", "ADV 2026-07-02", "R-A 2026-07-03"]
  })
}

test "a customer that an earlier build saved deducts on booking" {
  test_db.run(main, database.Migrations.steps[..23], inserts: [lump_that_was_missed], () => {
    acme = Customer { id: 1, accountant: hire("asha", "accountant").client }
    expect acme.get("").text_at("deducts_on") == "booking"
    expect acme.deducted_on()[0] == "R 2026-04-05"
  })
}

// ## Dated lines

test "a line may have a date, up to the end of its statement's quarter" {
  with_customer(acme => {
    (quarter, last_day, next_day) =
      each((1, "2026-06-30", "2026-07-01"), (4, "2027-03-31", "2027-04-01"))
    for bad in [
      dated(1, next_day),
      dated(1, "2026-02-30"),
      "\{'tax':1,'dated':'{next_day}','invoices':['A']}",
    ] {
      expect acme.file(quarter, "\{'tax':1},{bad}").status() == 400
    }

    id = added(acme.file(quarter, "{dated(1, last_day)},{dated(1, "2019-01-01")},\{'tax':1}"))
    statement = acme.get("/statements/{id}")
    expect statement.text_at("lines.0.dated") == last_day
    expect statement.text_at("lines.1.dated") == "2019-01-01"
    expect not statement.json_at("lines.2").contains("dated")
  })
}

// Six months of a retainer are reported, but for May's. Returns the two statements.
fn Customer.report_retainer(self, line: fn(Str) -> Text) -> (Int, Int) {
  for month in 4..=9 {
    @bill_and_pay("M{month - 3}", "2026-0{month}-25", "2026-{(month + 1).zero_pad(2)}-25")
  }

  first = added(@file(1, [4, 6].map(month => line("2026-0{month}-25")).join(",")))
  (first, added(@file(2, [7, 8, 9].map(month => line("2026-0{month}-25")).join(","))))
}

fn Customer.expect_gap_in_may(self, first: Int, second: Int) {
  expect @unsupported() == ["R-M2 10000 unreported"] and @deducted_on()[1] == "R-M2 2026-05-25"
  expect [0, 1].flat_map(line => @shares(first, line)) == ["M1 10000 dated", "M3 10000 dated"]
  expect [0, 1, 2].flat_map(line => @shares(second, line))
    == ["M4 10000 dated", "M5 10000 dated", "M6 10000 dated"]
}

test "dates show which month of a retainer was left out" {
  with_customer(acme => {
    (first, second) = acme.report_retainer(on => dated(10_000, on))
    acme.expect_gap_in_may(first, second)

    undated = add_customer(acme.accountant, "DELB54321C")
    _ = undated.report_retainer(_ => `{'tax':10000}`)
    expect undated.unsupported() == ["R-M6 10000 no_statement"]
  })
}

test "changing when a customer deducts matches their books again" {
  with_customer(acme => {
    (first, second) = acme.report_retainer(on => dated(10_000, on))
    for change in [`{'deducts_on':'payment'}`, `{'name':'Bharat'}`] {
      expect acme.patch(change).status() == 200
      expect acme.unmatched(first) == "10000"
      expect acme.unsupported() == ["R-M1 10000 unreported", "R-M6 10000 no_statement"]
      expect acme.deducted_on()[0] == "R-M1 2026-05-25"
    }

    acme.deduct_on("booking")
    acme.expect_gap_in_may(first, second)
  })
}

test "a statement follows a change of when its customer deducts that arrives with it" {
  with_customer(acme => {
    acme.bill_and_pay("A", "2026-04-05", "2026-05-05")
    first = each(0, 1)
    statuses = tasks.map_index(2, i => if i == first {
      acme.patch(`{'deducts_on':'payment'}`).status()
    } else {
      acme.file(1, dated(10_000, "2026-04-05")).status()
    })

    expect statuses.sorted() == [200, 201] and acme.unsupported() == ["R-A 10000 unreported"]
  })
}

test "a dated line reaches 120 days back, and names outrank its date" {
  with_customer(acme => {
    acme.bill_and_pay("A", "2026-04-02", "2026-05-02")
    var id = added(acme.file(2, dated(10_000, "2026-07-31")))
    expect acme.shares(id) == ["A 10000 dated"]

    too_late = acme.revise(id, 2, dated(10_000, "2026-08-01"))
    expect amounts(too_late, ["unmatched", "reopened.0.amount"]) == "10000 10000"
    expect too_late.text_at("reopened.0.invoice") == "A"

    id = added(acme.revise(added(too_late), 2, dated(10_000, "2026-04-02")))
    expect acme.shares(id) == ["A 10000 dated"]
    id = added(acme.revise(id, 2, dated(10_000, "2026-04-01")))
    expect acme.unmatched(id) == "10000"
    id = added(acme.revise(id, 2, `{'tax':10000,'dated':'2026-08-01','invoices':['A']}`))
    expect acme.shares(id) == ["A 10000 named"]

    expect acme.revise(id, 2, dated(10_000, "2026-10-01")).status() == 400
    statement = acme.get("/statements/{id}")
    expect statement.json_at("is_current") == "true"
    expect statement.text_at("lines.0.dated") == "2026-08-01"
  })
}

test "a dated line reaches 7 days ahead to a receipt, even in the next quarter" {
  with_customer(acme => {
    acme.deduct_on(each("booking", "payment"))
    match each("advance", "before its invoice", "on its invoice's day") {
      "advance" => _ = acme.pay_ahead("ADV", "2026-07-02", 40_000)
      "before its invoice" => acme.bill_and_pay("A", "2026-07-20", "2026-07-02", 40_000)
      else => acme.bill_and_pay("A", "2026-07-02", "2026-07-02", 40_000)
    }

    id = added(acme.file(1, dated(4000, "2026-06-25")))
    expect acme.unmatched(id) == "0" and acme.unsupported().is_empty()
    expect acme.unmatched(added(acme.revise(id, 1, dated(4000, "2026-06-24")))) == "4000"
  })
}

test "a dated line waits for tax to come only if its customer deducts on booking" {
  with_customer(acme => {
    acme.bill_and_pay("A", "2026-04-05", "2026-05-05")
    _ = acme.bill("B", "2026-06-05")
    id = added(acme.file(1, dated(10_000, "2026-06-08")))
    expect acme.unmatched(id) == "10000" and acme.unsupported() == ["R-A 10000 unreported"]

    acme.deduct_on("payment")
    expect acme.shares(id) == ["A 10000 dated"]

    acme.deduct_on("booking")
    acme.pay("R-B", "2026-07-05", "B", 108_000)
    expect acme.shares(id) == ["B 10000 dated"] and acme.unsupported() == ["R-A 10000 unreported"]
  })
}

test "a dated line takes a lump that fits, or else fills the nearest deductions" {
  with_customer(acme => {
    for (number, on, fee) in [
      ("A", "04-05", 20_000),
      ("B", "05-05", 30_000),
      ("C", "05-20", 20_000),
      ("D", "06-10", 70_000),
      ("E", "06-20", 70_000),
    ] {
      acme.bill_and_pay(number, "2026-{on}", "2026-06-30", fee)
    }

    id = added(acme.file(1, "{dated(13_999, "2026-06-30")},{dated(5000, "2026-05-31")}"))
    expect acme.shares(id) == ["D 6999 dated", "E 7000 dated"]
    expect acme.shares(id, line: 1) == ["B 3000 dated", "C 2000 dated"]
    expect acme.unsupported() == ["R-A 2000 unreported", "R-D 1 unreported"]
  })
}

test "a dated line moves to make room for one that can't reach as far" {
  with_customer(acme => {
    acme.bill_and_pay("A", "2026-04-05", "2026-07-20")
    acme.bill_and_pay("B", "2026-07-01", "2026-07-20")
    july = dated(10_000, "2026-07-10")
    original = added(acme.file(2, july))
    expect acme.shares(original) == ["B 10000 dated"]

    revised = acme.revise(original, 2, "{july},{dated(10_000, "2026-08-20")}")
    expect acme.shares(added(revised)) == ["A 10000 dated"]
    expect acme.shares(added(revised), line: 1) == ["B 10000 dated"]
    expect revised.int_at("reopened.size") == 0
  })
}

test "a stray dated line in December can move others, and so cover a gap in May" {
  with_customer(acme => {
    (first, second) = acme.report_retainer(on => dated(10_000, on))
    acme.expect_gap_in_may(first, second)

    stray = added(acme.file(3, dated(10_000, "2026-12-20")))
    expect acme.unmatched(stray) == "0" and acme.unsupported().is_empty()
  })
}

test "an earlier quarter's plain line goes before a dated one" {
  with_customer(acme => {
    acme.bill_and_pay("A", "2026-06-20", "2026-07-31", 300_000)
    acme.bill_and_pay("B", "2026-07-05", "2026-07-31", 100_000)
    acme.bill_and_pay("C", "2026-07-20", "2026-07-31", 200_000)
    second = added(acme.file(2, dated(30_000, "2026-07-31")))
    expect acme.shares(second) == ["A 30000 dated"]

    expect acme.shares(added(acme.file(1, `{'tax':30000}`))) == ["A 30000 exact"]
    expect acme.shares(second) == ["B 10000 dated", "C 20000 dated"]
  })
}

test "a dated line goes before its own quarter's plain one" {
  with_customer(acme => {
    acme.bill_and_pay("A", "2026-04-05", "2026-06-05")
    acme.bill_and_pay("B", "2026-05-05", "2026-06-05")
    id = added(acme.file(1, "\{'tax':4000},{dated(10_000, "2026-05-05")}"))
    expect acme.shares(id) == ["A 4000 oldest_first"]
    expect acme.shares(id, line: 1) == ["B 10000 dated"]
    expect acme.unsupported() == ["R-A 6000 unreported"]
  })
}

// ## The database's own rules

fn is_refused(statement: sql.Statement) -> Bool {
  execute(statement) catch _ { return true }
  false
}

test "the database refuses a write that would break a rule" {
  with_customer(acme => {
    _ = acme.pay_ahead("ADV", "2026-04-01", 50_000)
    _ = added(acme.use_advance("ADV", acme.bill("A", "2026-04-05"), 50_000))
    _ = added(acme.file(1, `{'tax':5000,'advances':['ADV']}`))

    expect not is_refused("update statement_line set tax = tax + 1")
    expect is_refused("update invoice set open = open - 1")
    expect is_refused("update invoice set open = open - 1, cash = cash + 1")
    expect is_refused("update invoice set open = open - 1, withheld = withheld + 1")
    expect is_refused("update invoice set open = open - 1, credits = credits + 1")
    expect is_refused("update invoice set open = open + 1, total = total + 1")
    expect is_refused("update payment set cash = cash - 1")
    expect is_refused("update support set amount = amount + 1")
    expect is_refused("update statement_line set tax = 4999")
    expect is_refused("update statement set is_current = false")
  })
}

test "the database refuses to support an invoice's part of an advance twice" {
  with_customer(acme => {
    acme.spread_advance()
    _ = added(acme.file(1, naming("B", 7000)))
    expect not is_refused("update support set amount = amount - 1")
    expect is_refused("update support set amount = amount + 2")
  })
}
