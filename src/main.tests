// These tests run the real server beside an empty database, on a simulated network and clock.
import sim
import sql
import tasks
import server/db { Schema }
import server/scenarios {
  Reply, TestClient, anonymous, as_user, becomes_true, checkpoint, kill, start,
}
import server/test_db
import ./harness { Customer, add_customer, added, amounts, dated, with_customer }
import ./values { Rupees }

with harness

pub fn with_server(scene: fn()) { test_db.run(main, database.Migrations.steps, scene) }

// The scene starts the server itself, on a database that has these rows.
pub fn with_stopped_server(inserts: [Sql], scene: fn()) {
  test_db.run(main, database.Migrations.steps, autostart: false, inserts: inserts, scene)
}

// A step doesn't show its name, so this says where each is in the list.
pub table Migration        | position: Int {
  rematch_named_lines      | 17
  rematch_large_lumps      | 18
  add_last_credit_note     | 19
  rematch_waiting_lines    | 21
  settle_credited_invoices | 22
  add_deducts_on           | 23
  add_support_use          | 25
}

// The rows are saved by the last build without this migration, and the server then starts on them.
pub fn with_books_saved_before(migration: Migration, inserts: [Sql], scene: fn()) {
  test_db.run(main, database.Migrations.steps[..migration.position], inserts: inserts, scene)
}

test "each migration is at the position that's given for it" {
  (migration, is_included) = (each(Migration.all), each(false, true))
  steps = database.Migrations.steps[..migration.position + if is_included { 1 } else { 0 }]
  test_db.run(main, steps, autostart: false, () => {
    has_run = test_db.rows("select name from st_step").any(row => row[0] == migration.name)
    expect has_run == is_included
  })
}

// ## Statements

test "a customer has one statement for each quarter" {
  with_customer(acme => {
    id = added(acme.file(1, `{'tax':10000.50},{'tax':2000,'invoices':['A, \'B\'','C']}`))
    statement = acme.get("/statements/{id}")
    expect amounts(statement, ["reported"]) == "12000.50"
    expect statement.text_at("lines.1.invoices.0") == `A, "B"`

    expect acme.file(1, "").status() == 409
    expect acme.file(5, "").status() == 400 and acme.file(2, "", year: "2026").status() == 400
    expect acme.file(2, `{'tax':100000000000},{'tax':1}`).status() == 400
    expect acme.get("/statements").int_at("items.size") == 1
  })
}

test "a lumped line is matched to its invoices, whichever is entered first" {
  with_customer(acme => {
    is_paid_first = each(false, true)
    if is_paid_first { acme.pay_three() }
    id = added(acme.file(1, `{'tax':5000}`))
    if not is_paid_first { acme.pay_three() }

    expect acme.supported_by(id) == ["R-A", "R-C"]
    expect amounts(acme.get("/statements/{id}"), ["unmatched"]) == "0"
  })
}

test "a line that names the final bill also supports its advance, from an earlier year" {
  with_customer(acme => {
    _ = acme.pay_ahead("ADV", "2026-03-10", 50_000)
    _ = added(acme.use_advance("ADV", acme.bill("A", "2026-08-01"), 50_000))
    acme.pay("R1", "2026-08-10", "A", 63_000)
    statement = acme.file(2, `{'tax':10500,'invoices':['A']}`)
    expect acme.supported_by(added(statement)) == ["ADV", "R1"]
    expect amounts(statement, ["unmatched"]) == "500"
  })
}

test "a line supports an advance through any of the invoices that use it" {
  with_customer(acme => {
    _ = acme.pay_ahead("ADV", "2026-04-10", 50_000)
    for number in ["A", "B"] {
      _ = added(acme.use_advance("ADV", acme.bill(number, "2026-08-01", 25_000), 25_000))
    }

    statement = acme.file(2, "\{'tax':5000,'invoices':['{each("A", "B")}']}")
    expect acme.supported_by(added(statement)) == ["ADV"]
  })
}

test "tax that's reported before the invoice is paid waits for that payment" {
  with_customer(acme => {
    _ = acme.bill("OLD", "2026-04-05")
    acme.pay("R-OLD", "2026-05-10", "OLD", 108_000)
    id = added(acme.file(2, `{'tax':10000}`))
    expect acme.supported_by(id) == ["R-OLD"]

    _ = acme.bill("NEW", "2026-09-25")
    expect acme.supported_by(id).is_empty()
    acme.pay("R-NEW", "2026-10-20", "NEW", 108_000)
    expect acme.supported_by(id) == ["R-NEW"]
  })
}

// ## Revised statements

test "a revision reopens what it no longer supports, and a later one can close it again" {
  with_customer(acme => {
    acme.pay_three()
    original = added(acme.file(1, `{'tax':7000}`))
    expect acme.unsupported().is_empty()

    revised = acme.revise(original, 1, `{'tax':1000},{'tax':3500,'invoices':['C']}`)
    expect acme.unsupported() == ["R-B 2000 unreported", "R-C 500 unreported"]
    expect revised.int_at("revision") == 1 and revised.int_at("reopened.size") == 2
    expect amounts(revised, ["0.amount", "1.amount"], "reopened.") == "2000 500"
    expect acme.get("/statements/{original}").json_at("is_current") == "false"
    expect acme.supported_by(original).is_empty()

    emptied = added(acme.revise(added(revised), 1, ""))
    expect acme.unsupported().size == 3
    expect acme.revise(emptied, 1, `{'tax':7000}`).int_at("reopened.size") == 0
    expect acme.unsupported().is_empty()
  })
}

test "a revision replaces only its own quarter's current statement" {
  with_customer(acme => {
    (first, second) = (added(acme.file(1, "")), added(acme.file(2, "")))
    expect acme.revise(second, 1, "").status() == 409 and acme.revise(first, 3, "").status() == 409

    statuses = tasks.map_index(2, _ => acme.revise(first, 1, "").status())
    expect statuses.sorted() == [201, 409]
    expect acme.get("/statements").int_at("items.size") == 3
  })
}

test "whatever fails, a revision takes effect entirely or not at all" {
  set_time_limit(5m)
  with_customer(acme => {
    acme.pay_three()
    original = added(acme.file(1, `{'tax':7000}`))
    reply = simulate(() => acme.revise(original, 1, `{'tax':5000}`))

    is_revised = acme.get("/statements").int_at("items.size") == 2
    if reply.end is :status(201) { expect is_revised }
    expect acme.unsupported().join(",") == if is_revised { "R-B 2000 unreported" } else { "" }
  })
}

// ## Lines whose names overlap

fn Customer.bill_for_halves(self) {
  _ = @bill("A", "2026-04-05", 100_000)
  _ = @bill("B", "2026-04-20", 30_000)
  _ = @bill("C", "2026-07-05", 40_000)
}

// A is paid in two halves, a quarter apart, and B and C in full.
fn Customer.pay_in_halves(self, is_last_first: Bool = false) {
  var receipts = [
    ("R-A1", "2026-05-05", "A", 54_000),
    ("R-B", "2026-05-20", "B", 32_400),
    ("R-A2", "2026-07-20", "A", 54_000),
    ("R-C", "2026-08-05", "C", 43_200),
  ]
  if is_last_first { receipts.reverse() }
  for (reference, on, invoice, cash) in receipts { @pay(reference, on, invoice, Rupees(cash)) }
}

const a_with_b: Str = `{'tax':8000,'invoices':['A','B']}`
const a_with_c: Str = `{'tax':9000,'invoices':['A','C']}`

fn Customer.expect_halves_documented(self, first: Int, second: Int) {
  expect @year() == "17000 17000 0 0 17000 0"
  expect @accountant.get("/unsupported").int_at("items.size") == 0
  expect @shares(first) == ["A 5000 named", "B 3000 named"]
  expect @shares(second) == ["A 5000 named", "C 4000 named"]
  for id in [first, second] {
    expect amounts(@get("/statements/{id}"), ["unmatched"]) == "0"
  }
}

test "overlapping lines share an invoice that was paid in halves" {
  with_customer(acme => {
    acme.bill_for_halves()
    acme.pay_in_halves()
    acme.expect_halves_documented(added(acme.file(1, a_with_b)), added(acme.file(2, a_with_c)))
  })
}

test "overlapping lines are shared the same way when everything is entered backwards" {
  with_customer(acme => {
    second = added(acme.file(2, a_with_c))
    first = added(acme.file(1, a_with_b))
    acme.bill_for_halves()
    acme.pay_in_halves(is_last_first: true)
    acme.expect_halves_documented(first, second)
  })
}

test "revising one of two overlapping lines reopens only what's no longer reported" {
  with_customer(acme => {
    acme.bill_for_halves()
    acme.pay_in_halves()
    (first, second) = (added(acme.file(1, a_with_b)), added(acme.file(2, a_with_c)))

    revised = acme.revise(second, 2, `{'tax':4000,'invoices':['C']}`)
    expect revised.int_at("reopened.size") == 2
    expect amounts(revised, ["0.amount", "1.amount"], "reopened.") == "2000 3000"
    expect acme.unsupported() == ["R-A1 2000 unreported", "R-B 3000 unreported"]

    restored = acme.revise(added(revised), 2, a_with_c)
    expect restored.int_at("reopened.size") == 0
    acme.expect_halves_documented(first, added(restored))
  })
}

test "what overlapping lines have left over doesn't support an invoice that neither names" {
  with_customer(acme => {
    acme.bill_for_halves()
    acme.pay_in_halves()
    _ = acme.bill("D", "2026-04-05", 20_000)
    acme.pay("R-D", "2026-05-01", "D", 21_600)
    _ = added(acme.file(1, a_with_b))
    _ = added(acme.file(2, `{'tax':11000,'invoices':['A','C']}`))
    expect acme.unsupported() == ["R-D 2000 unreported"]
    expect acme.year() == "19000 17000 0 2000 19000 2000"
  })
}

fn charge(section: Str, amount: Int) -> Text {
  "\{'description':'Work','section':'{section}','amount':{amount}}"
}

test "overlapping lines share an invoice that's under two sections" {
  with_customer(acme => {
    for (number, day, lines, cash) in [
      ("A", 5, "{charge("194J", 50_000)},{charge("194C", 100_000)}", 143_000),
      ("B", 6, charge("194J", 30_000), 27_000),
      ("C", 7, charge("194C", 200_000), 196_000),
    ] {
      body = "\{'number':'{number}','issued_on':'2026-04-0{day}','lines':[{lines}]}"
      _ = added(acme.post("/invoices", body))
      acme.pay("R-{number}", "2026-05-0{day}", number, Rupees(cash))
    }

    _ = added(acme.file(1, `{'tax':8000,'invoices':['A','B']},{'tax':6000,'invoices':['A','C']}`))
    expect acme.year() == "14000 14000 0 0 14000 0"
  })
}

test "a line gives up an exact fit that overlapping lines need" {
  with_customer(acme => {
    for number in ["A", "B", "C"] {
      _ = acme.bill(number, "2026-04-05", 10_000)
      acme.pay("R-{number}", "2026-05-05", number, 10_800)
    }

    lines = ["B", "C", "C"].map(other => "\{'tax':1000,'invoices':['A','{other}']}")
    id = added(acme.file(1, lines.join(",")))
    expect acme.year() == "3000 3000 0 0 3000 0"
    expect acme.shares(id) == ["B 1000 named"]
  })
}

// ## Waiting for tax that's still to come

// A and B withheld 5,000 and 7,000. C and D are unpaid, with 4,321 and 2,678 to come, so with A's
// they happen to make 11,999. Returns the statement that reports that.
fn Customer.report_a_rupee_short(self) -> Int {
  _ = @bill("A", "2026-04-05", 50_000)
  _ = @bill("B", "2026-04-20", 70_000)
  _ = @bill("C", "2026-06-10", 43_210)
  _ = @bill("D", "2026-06-20", 26_780)
  @pay("R-A", "2026-05-05", "A", 54_000)
  @pay("R-B", "2026-05-20", "B", 75_600)
  added(@file(1, `{'tax':11999}`))
}

test "a line that's a rupee short leaves one rupee unreported, whatever is unpaid" {
  with_customer(acme => {
    id = acme.report_a_rupee_short()
    expect acme.unsupported() == ["R-B 1 unreported"]
    expect acme.shares(id) == ["A 5000 oldest_first", "B 6999 oldest_first"]
    expect acme.unmatched(id) == "0"
  })
}

test "a line waits if it's exactly one invoice's tax to come, or leaves nothing unsupported" {
  with_customer(acme => {
    two = added(acme.revise(acme.report_a_rupee_short(), 1, `{'tax':5000},{'tax':4321}`))
    expect acme.shares(two) == ["A 5000 exact"] and acme.unmatched(two, line: 1) == "4321"
    expect acme.unsupported() == ["R-B 7000 unreported"]

    one = added(acme.revise(two, 1, `{'tax':18999}`))
    expect acme.shares(one) == ["A 5000 exact", "B 7000 exact"] and acme.unmatched(one) == "6999"
    expect acme.unsupported().is_empty()
  })
}

test "a lump that has unpaid invoices in place of a paid one shows the gap once they're paid" {
  with_customer(acme => {
    id = acme.report_a_rupee_short()
    acme.pay("R-C", "2026-07-10", "C", 46_666.80)
    acme.pay("R-D", "2026-07-20", "D", 28_922.40)
    expect acme.shares(id) == ["A 5000 exact", "C 4321 exact", "D 2678 exact"]
    expect acme.unsupported() == ["R-B 7000 unreported"]
  })
}

test "a lump waits for an unpaid invoice before it's taken for a late report" {
  with_customer(acme => {
    for (number, month) in [("A", 4), ("B", 7), ("C", 8), ("D", 9)] {
      _ = acme.bill(number, "2026-0{month}-05")
      if number != "D" {
        acme.pay("R-{number}", "2026-0{month + 1}-05", number, 108_000)
      }
    }

    _ = added(acme.file(1, ""))
    expect acme.unmatched(added(acme.file(2, `{'tax':30000}`))) == "10000"
    expect acme.unsupported() == ["R-A 10000 unreported"]
  })
}

// ## Dated lines

test "a line may have a date, up to the end of its statement's quarter" {
  with_customer(acme => {
    (quarter, last_day, next_day) =
      each((1, "2026-06-30", "2026-07-01"), (4, "2027-03-31", "2027-04-01"))
    for bad in [
      dated(1, next_day),
      dated(1, "2026-02-30"),
      "\{'tax':1,'dated':'{next_day}','invoices':['A']}",
    ] {
      expect acme.file(quarter, "\{'tax':1},{bad}").status() == 400
    }

    id = added(acme.file(quarter, "{dated(1, last_day)},{dated(1, "2019-01-01")},\{'tax':1}"))
    statement = acme.get("/statements/{id}")
    expect statement.text_at("lines.0.dated") == last_day
    expect statement.text_at("lines.1.dated") == "2019-01-01"
    expect not statement.json_at("lines.2").contains("dated")
  })
}

// Six months of a retainer are reported, but for May's. Returns the two statements.
fn Customer.report_retainer(self, line: fn(Str) -> Text) -> (Int, Int) {
  for month in 4..=9 {
    @bill_and_pay("M{month - 3}", "2026-0{month}-25", "2026-{(month + 1).zero_pad(2)}-25")
  }

  first = added(@file(1, [4, 6].map(month => line("2026-0{month}-25")).join(",")))
  (first, added(@file(2, [7, 8, 9].map(month => line("2026-0{month}-25")).join(","))))
}

fn Customer.expect_gap_in_may(self, first: Int, second: Int) {
  expect @unsupported() == ["R-M2 10000 unreported"] and @deducted_on()[1] == "R-M2 2026-05-25"
  expect [0, 1].flat_map(line => @shares(first, line)) == ["M1 10000 dated", "M3 10000 dated"]
  expect [0, 1, 2].flat_map(line => @shares(second, line))
    == ["M4 10000 dated", "M5 10000 dated", "M6 10000 dated"]
}

test "dates show which month of a retainer was left out" {
  with_customer(acme => {
    (first, second) = acme.report_retainer(on => dated(10_000, on))
    acme.expect_gap_in_may(first, second)

    undated = add_customer(acme.accountant, "DELB54321C")
    _ = undated.report_retainer(_ => `{'tax':10000}`)
    expect undated.unsupported() == ["R-M6 10000 no_statement"]
  })
}

test "changing when a customer deducts matches their books again" {
  with_customer(acme => {
    (first, second) = acme.report_retainer(on => dated(10_000, on))
    for change in [`{'deducts_on':'payment'}`, `{'name':'Bharat'}`] {
      expect acme.patch(change).status() == 200
      expect acme.unmatched(first) == "10000"
      expect acme.unsupported() == ["R-M1 10000 unreported", "R-M6 10000 no_statement"]
      expect acme.deducted_on()[0] == "R-M1 2026-05-25"
    }

    acme.deduct_on("booking")
    acme.expect_gap_in_may(first, second)
  })
}

test "a statement follows a change of when its customer deducts that arrives with it" {
  with_customer(acme => {
    acme.bill_and_pay("A", "2026-04-05", "2026-05-05")
    first = each(0, 1)
    statuses = tasks.map_index(2, i => if i == first {
      acme.patch(`{'deducts_on':'payment'}`).status()
    } else {
      acme.file(1, dated(10_000, "2026-04-05")).status()
    })

    expect statuses.sorted() == [200, 201] and acme.unsupported() == ["R-A 10000 unreported"]
  })
}

test "a dated line reaches 120 days back, and names outrank its date" {
  with_customer(acme => {
    acme.bill_and_pay("A", "2026-04-02", "2026-05-02")
    var id = added(acme.file(2, dated(10_000, "2026-07-31")))
    expect acme.shares(id) == ["A 10000 dated"]

    too_late = acme.revise(id, 2, dated(10_000, "2026-08-01"))
    expect amounts(too_late, ["unmatched", "reopened.0.amount"]) == "10000 10000"
    expect too_late.text_at("reopened.0.invoice") == "A"

    id = added(acme.revise(added(too_late), 2, dated(10_000, "2026-04-02")))
    expect acme.shares(id) == ["A 10000 dated"]
    id = added(acme.revise(id, 2, dated(10_000, "2026-04-01")))
    expect acme.unmatched(id) == "10000"
    id = added(acme.revise(id, 2, `{'tax':10000,'dated':'2026-08-01','invoices':['A']}`))
    expect acme.shares(id) == ["A 10000 named"]

    expect acme.revise(id, 2, dated(10_000, "2026-10-01")).status() == 400
    statement = acme.get("/statements/{id}")
    expect statement.json_at("is_current") == "true"
    expect statement.text_at("lines.0.dated") == "2026-08-01"
  })
}

test "a dated line reaches 7 days ahead to a receipt, even in the next quarter" {
  with_customer(acme => {
    acme.deduct_on(each("booking", "payment"))
    match each("advance", "before its invoice", "on its invoice's day") {
      "advance" => _ = acme.pay_ahead("ADV", "2026-07-02", 40_000)
      "before its invoice" => acme.bill_and_pay("A", "2026-07-20", "2026-07-02", 40_000)
      else => acme.bill_and_pay("A", "2026-07-02", "2026-07-02", 40_000)
    }

    id = added(acme.file(1, dated(4000, "2026-06-25")))
    expect acme.unmatched(id) == "0" and acme.unsupported().is_empty()
    expect acme.unmatched(added(acme.revise(id, 1, dated(4000, "2026-06-24")))) == "4000"
  })
}

test "a dated line waits for tax to come only if its customer deducts on booking" {
  with_customer(acme => {
    acme.bill_and_pay("A", "2026-04-05", "2026-05-05")
    _ = acme.bill("B", "2026-06-05")
    id = added(acme.file(1, dated(10_000, "2026-06-08")))
    expect acme.unmatched(id) == "10000" and acme.unsupported() == ["R-A 10000 unreported"]

    acme.deduct_on("payment")
    expect acme.shares(id) == ["A 10000 dated"]

    acme.deduct_on("booking")
    acme.pay("R-B", "2026-07-05", "B", 108_000)
    expect acme.shares(id) == ["B 10000 dated"] and acme.unsupported() == ["R-A 10000 unreported"]
  })
}

test "a dated line takes a lump that fits, or else fills the nearest deductions" {
  with_customer(acme => {
    for (number, on, fee) in [
      ("A", "04-05", 20_000),
      ("B", "05-05", 30_000),
      ("C", "05-20", 20_000),
      ("D", "06-10", 70_000),
      ("E", "06-20", 70_000),
    ] {
      acme.bill_and_pay(number, "2026-{on}", "2026-06-30", fee)
    }

    id = added(acme.file(1, "{dated(13_999, "2026-06-30")},{dated(5000, "2026-05-31")}"))
    expect acme.shares(id) == ["D 6999 dated", "E 7000 dated"]
    expect acme.shares(id, line: 1) == ["B 3000 dated", "C 2000 dated"]
    expect acme.unsupported() == ["R-A 2000 unreported", "R-D 1 unreported"]
  })
}

test "a dated line moves to make room for one that can't reach as far" {
  with_customer(acme => {
    acme.bill_and_pay("A", "2026-04-05", "2026-07-20")
    acme.bill_and_pay("B", "2026-07-01", "2026-07-20")
    july = dated(10_000, "2026-07-10")
    original = added(acme.file(2, july))
    expect acme.shares(original) == ["B 10000 dated"]

    revised = acme.revise(original, 2, "{july},{dated(10_000, "2026-08-20")}")
    expect acme.shares(added(revised)) == ["A 10000 dated"]
    expect acme.shares(added(revised), line: 1) == ["B 10000 dated"]
    expect revised.int_at("reopened.size") == 0
  })
}

test "a stray dated line in December can move others, and so cover a gap in May" {
  with_customer(acme => {
    (first, second) = acme.report_retainer(on => dated(10_000, on))
    acme.expect_gap_in_may(first, second)

    stray = added(acme.file(3, dated(10_000, "2026-12-20")))
    expect acme.unmatched(stray) == "0" and acme.unsupported().is_empty()
  })
}

test "an earlier quarter's plain line goes before a dated one" {
  with_customer(acme => {
    acme.bill_and_pay("A", "2026-06-20", "2026-07-31", 300_000)
    acme.bill_and_pay("B", "2026-07-05", "2026-07-31", 100_000)
    acme.bill_and_pay("C", "2026-07-20", "2026-07-31", 200_000)
    second = added(acme.file(2, dated(30_000, "2026-07-31")))
    expect acme.shares(second) == ["A 30000 dated"]

    expect acme.shares(added(acme.file(1, `{'tax':30000}`))) == ["A 30000 exact"]
    expect acme.shares(second) == ["B 10000 dated", "C 20000 dated"]
  })
}

test "a dated line goes before its own quarter's plain one" {
  with_customer(acme => {
    acme.bill_and_pay("A", "2026-04-05", "2026-06-05")
    acme.bill_and_pay("B", "2026-05-05", "2026-06-05")
    id = added(acme.file(1, "\{'tax':4000},{dated(10_000, "2026-05-05")}"))
    expect acme.shares(id) == ["A 4000 oldest_first"]
    expect acme.shares(id, line: 1) == ["B 10000 dated"]
    expect acme.unsupported() == ["R-A 6000 unreported"]
  })
}
