import random
import server/scenarios { Reply }
import server/test_db
import ./bodies { naming, payment }
import ./draws { picked, some_of }
import ./harness { Customer, add_customer, added, hire, with_customer }
import ./replies

with harness

fn rows_in(page: Reply) -> List<Text> { replies.totals_in(page).map(row => row.text()) }

// ## By receipt

test "the controller sees what's documented for each year, and for each customer in it" {
  with_customer(acme => {
    chitra = hire("chitra", "controller").client
    bharat = add_customer(acme.accountant, "DELB54321C")
    acme.pay_three()
    _ = added(acme.revise(added(acme.file(1, `{'tax':7000}`)), 1, `{'tax':5000}`))

    // This advance of 2025-26 is reported in 2026-27, along with 100 that matches nothing.
    _ = bharat.pay_ahead("ADV", "2026-03-31", 5000)
    _ = added(bharat.file(1, `{'tax':600}`))

    all = chitra.get("/years")
    expect all.text_at("items.0.year") == "2025-26" and rows_in(all)[0] == "500 500 500 0 0 0"
    expect all.text_at("items.1.year") == "2026-27"
      and rows_in(all)[1] == "7000 5000 0 2000 5600 100"

    year = chitra.get("/years/2026-27")
    expect year.int_at("items.0.customer_id") == acme.id
    expect rows_in(year)[0] == "7000 5000 0 2000 5000 0" and rows_in(year)[1] == "0 0 0 0 600 100"
    expect chitra.get("/years/2030-31").int_at("items.size") == 0
    expect chitra.get("/years/2026").status() == 404
    expect hire("meera", "manager").client.get("/years").status() == 403
  })
}

// ## By invoice

// Returns the statement.
fn Customer.pay_march_bill_in_april(self) -> Int {
  @bill_and_pay("A", "2026-03-20", "2026-04-20")
  added(@file(4, naming("A", 10_000), year: "2025-26"))
}

fn Customer.report_march_bill_late(self) {
  _ = added(@revise(@pay_march_bill_in_april(), 4, "", year: "2025-26"))
  _ = added(@file(1, "{naming("A", 6000)},{naming("Z", 500)}"))
}

fn Customer.pay_two_years_at_once(self) {
  _ = @bill("A", "2026-03-31")
  _ = @bill("B", "2026-04-01", 50_000)
  _ = @bill("C", "2026-03-01", 70_000)
  _ = added(@receive("R", "2026-05-10", [payment("A", 108_000), payment("B", 54_000)]))
}

fn Customer.pay_half_in_each_year(self) {
  _ = @bill("A", "2026-02-10")
  for on in ["2026-03-10", "2026-04-10"] { @pay(on, on, "A", 54_000, stated: 5000) }

  _ = added(@file(4, naming("A", 5000), year: "2025-26"))
}

fn Customer.pay_ahead_for_april_bill(self) {
  _ = @pay_ahead("ADV", "2026-03-10", 40_000)
  _ = added(@file(4, `{'tax':4000,'advances':['ADV']}`, year: "2025-26"))
  _ = added(@use_advance("ADV", @bill("A", "2026-04-10"), 40_000))
  @pay("R", "2026-05-10", "A", 72_000)
}

test "a March bill that's paid in April counts in the earlier year only by invoice" {
  with_customer(acme => {
    _ = acme.pay_march_bill_in_april()
    expect acme.rows() == ["10000 10000 0 0 10000 0", "no row"]
    for by in [some("receipt"[..]), none] {
      expect acme.rows(by) == ["0 0 0 0 10000 0", "10000 10000 10000 0 0 0"]
    }
  })
}

test "support goes with the tax, and what's reported stays in its statement's year" {
  with_customer(acme => {
    acme.report_march_bill_late()
    expect acme.rows() == ["10000 6000 6000 4000 0 0", "0 0 0 0 6500 500"]
    expect acme.get("/deductions?year=2026-27").text_at("items.0.invoice") == "A"
  })
}

test "one receipt's tax counts in each invoice's year, whenever the customer deducts" {
  with_customer(acme => {
    acme.pay_two_years_at_once()
    expected: List<Text> = ["10000 0 0 10000 0 0", "5000 0 0 5000 0 0"]
    expect acme.rows() == expected
    acme.deduct_on("payment")
    expect acme.rows() == expected
  })
}

test "instalments from two years count in their invoice's" {
  with_customer(acme => {
    acme.pay_half_in_each_year()
    expect acme.rows() == ["10000 5000 0 5000 5000 0", "no row"]
  })
}

test "an advance's tax and its support count in the year of the invoice that uses it" {
  with_customer(acme => {
    acme.pay_ahead_for_april_bill()
    expect acme.rows() == ["0 0 0 0 4000 0", "10000 4000 4000 6000 0 0"]
  })
}

test "the years by invoice add up all customers, and are paged and guarded like those by receipt" {
  with_customer(acme => {
    (asha, meera) = (acme.accountant, hire("meera", "manager").client)
    acme.report_march_bill_late()
    add_customer(asha, "MUMA00003B").pay_two_years_at_once()
    add_customer(asha, "MUMA00004B").pay_half_in_each_year()
    add_customer(asha, "MUMA00005B").pay_ahead_for_april_bill()

    chitra = hire("chitra", "controller").client
    all = chitra.get("/years?by=invoice")
    expect all.int_at("items.size") == 2
    expect rows_in(all)[0] == "30000 11000 6000 19000 9000 0"
    expect rows_in(all)[1] == "15000 4000 4000 11000 6500 500"

    first = chitra.get("/years?by=invoice&limit=1")
    second = chitra.get("/years?by=invoice&limit=1&after={first.text_at("next")}")
    for at, page in [first, second] {
      expect page.int_at("items.size") == 1 and rows_in(page)[0] == rows_in(all)[at]
      expect page.text_at("items.0.year") == ["2025-26", "2026-27"][at]
    }

    for path in ["/years", "/years/2026-27"] {
      for bad in ["quarter", "Invoice", ""] { expect chitra.get("{path}?by={bad}").status() == 400 }
      expect meera.get("{path}?by=invoice").status() == 403
    }
  })
}

test "an invoice's year runs from April to March, in any century" {
  with_customer(acme => {
    _ = acme.accountant.post("/rates", `{"section":"194J","percent":10,"starts_on":"1001-01-01"}`)
    for (on, year) in [
      ("1001-01-01", "1000-01"),
      ("2024-02-29", "2023-24"),
      ("2100-03-31", "2099-00"),
      ("2100-04-01", "2100-01"),
      ("9998-12-31", "9998-99"),
    ] {
      acme.bill_and_pay(on, on, "2026-05-10")
      expect acme.row(year) == "10000 0 0 10000 0 0"
    }
  })
}

test "the tax of an advance that's on no invoice stays in its receipt's year" {
  with_customer(acme => {
    _ = acme.pay_ahead("ADV", "2026-03-10", 40_000)
    expect acme.rows() == ["4000 0 0 4000 0 0", "no row"]
    _ = added(acme.use_advance("ADV", acme.bill("A", "2026-04-10"), 10_000))
    expect acme.rows() == ["3000 0 0 3000 0 0", "1000 0 0 1000 0 0"]
    _ = added(acme.use_advance("ADV", acme.bill("B", "2026-05-10"), 30_000))
    expect acme.rows() == ["no row", "4000 0 0 4000 0 0"]
  })
}

test "an advance's support fills its earliest year first, and earlier statements go first" {
  with_customer(acme => {
    acme.share_advance()
    _ = added(acme.file(1, `{'tax':6000}`))
    expect acme.rows() == ["5000 5000 5000 0 0 0", "5000 1000 0 4000 6000 0"]
    _ = added(acme.file(4, `{'tax':3000}`, year: "2025-26"))
    expect acme.rows() == ["5000 5000 2000 0 3000 0", "5000 4000 0 1000 6000 0"]
  })
}

test "a line that names one of an advance's invoices documents that invoice's year" {
  with_customer(acme => {
    acme.share_advance()
    id = added(acme.file(1, naming("B", 5000)))
    expect acme.rows() == ["5000 0 0 5000 0 0", "5000 5000 0 0 5000 0"]
    _ = added(acme.revise(id, 1, naming("A", 5000)))
    expect acme.rows() == ["5000 5000 5000 0 0 0", "5000 0 0 5000 5000 0"]
  })
}

test "what the named invoice's part has no room for documents nothing else of its advance" {
  with_customer(acme => {
    acme.share_advance()
    id = added(acme.file(1, each(naming("B", 7000), "{naming("B", 3000)},{naming("B", 4000)}")))
    expect acme.rows() == ["5000 0 0 5000 0 0", "5000 5000 0 0 7000 2000"]

    // The earlier statement comes first, which leaves 1,000 of the later one unmatched.
    _ = added(acme.revise(id, 1, naming("B", 4000)))
    _ = added(acme.file(4, naming("B", 2000), year: "2025-26"))
    expect acme.rows() == ["5000 0 0 5000 2000 0", "5000 5000 2000 0 4000 1000"]
  })
}

test "a line that names an advance and an invoice documents that invoice's year first" {
  with_customer(acme => {
    acme.share_advance()
    id = added(acme.file(4, `{'tax':7000,'invoices':['B'],'advances':['ADV']}`, year: "2025-26"))
    expect acme.rows() == ["5000 2000 0 3000 7000 0", "5000 5000 5000 0 0 0"]
    expect acme.supports(id) == ["ADV: 7000 named"]

    // It leaves the part to a line that has only the invoice's name.
    _ = added(acme.file(1, naming("B", 3000)))
    expect acme.rows() == ["5000 5000 0 0 7000 0", "5000 5000 2000 0 3000 0"]
  })
}

test "a line that names invoices of two years documents the earlier year first" {
  with_customer(acme => {
    acme.share_advance()
    _ = added(acme.file(1, `{'tax':6000,'invoices':['B','A','A']}`))
    expect acme.rows() == ["5000 5000 5000 0 0 0", "5000 1000 0 4000 6000 0"]
  })
}

// ## A slow model of the totals by invoice, which is written from README.md and NOTES.md

// Some of a deduction's tax. The deduction goes by its receipt and the invoice that it paid, and
// the tax is `on` that invoice, or on one that uses the advance.
pub data Counted { reference: Text, paid: Text?, on: Text?, year: Text, tax: Rupees }

pub data FiledLine {
  statement: Int,
  line: Int,
  year: Text,
  tax: Rupees,
  invoices: List<Text>,
  supports: List<replies.Support>,
}

// Support that a line gives an advance by an invoice's name.
data Reached { statement: Int, line: Int, reference: Text, invoice: Text, amount: Rupees }

// Where a line has several names, that's the server's choice, and the API doesn't show it.
fn reached_by_names() -> List<Reached> {
  test_db.rows("""
    select statement_id, line, reference, number, (amount * 100)::bigint
    from support join advance_use on advance_use.id = use_id
      join invoice on invoice.id = advance_use.invoice_id
      join payment on payment.id = payment_id
      join receipt on receipt.id = receipt_id
    """)
    .map(row => {
      cells = row.map(cell => cell else panic("none is null"))
      [statement, line, paise] = [0, 1, 4].map(at => cells[at].to_int() else panic("it's a number"))
        else panic("there are three")
      Reached {
        statement,
        line,
        reference: cells[2],
        invoice: cells[3],
        amount: Rupees.units(paise),
      }
    })
}

data Placed { deduction: (Text, Text?), year: Text, line: Int, amount: Rupees }

fn place_by_names(counted: [Counted], lines: [FiledLine]) -> List<Placed> {
  var placed = List<Placed>(), left = copy counted
  for Reached { statement, line, reference, invoice, amount } in reached_by_names() {
    at = lines.find_where(each => (each.statement, each.line) == (statement, line))
      else panic("only current lines support anything")
    edit part = left.first_where(each => each.reference == reference and each.on == invoice)
      else panic("the invoice uses the advance")
    part.tax -= amount
    expect lines[at].invoices.has(invoice) and part.tax >= 0
    placed.push(Placed { deduction: (reference, none), year: part.year, line: at, amount })
  }

  placed
}

// Hands out the rest of each support in order, to the earliest year that has room.
fn place(years: [Text], counted: [Counted], lines: [FiledLine]) -> List<Placed> {
  var placed = place_by_names(counted, lines)
  for at in List.filled_by(lines.size, at => at).sorted_by(at => lines[at].year[..]) {
    for support in lines[at].supports {
      deduction = (support.reference, support.invoice)
      var left = support.amount
        - placed.filter(was => was.deduction == deduction and was.line == at).sum(was => was.amount)
      for year in years {
        here =
          counted.filter(part => (part.reference, part.paid) == deduction and part.year == year)
        room = here.sum(part => part.tax)
          - placed
            .filter(was => was.deduction == deduction and was.year == year)
            .sum(was => was.amount)
        placed.push(Placed { deduction, year, line: at, amount: min(left, room) })
        left -= min(left, room)
      }
    }
  }

  placed
}

pub fn totals_by_invoice(
  years: [Text],
  counted: [Counted],
  lines: [FiledLine],
) -> List<replies.Totals> {
  placed = place(years, counted, lines)
  years.filter_map(year => {
    withheld = counted.filter(part => part.year == year).sum(part => part.tax)
    (own, here) = (lines.filter(line => line.year == year), placed.filter(was => was.year == year))
    if withheld == 0 and own.is_empty() { return none }

    (documented, reported) = (here.sum(was => was.amount), own.sum(line => line.tax))
    replies.Totals {
      withheld,
      documented,
      documented_in_other_years: here
        .filter(was => lines[was.line].year != year)
        .sum(was => was.amount),
      unsupported: withheld - documented,
      reported,
      unmatched: reported - own.flat_map(line => line.supports).sum(support => support.amount),
    }
  })
}

// ## Drawn books, in which advances are spread over three years

const three_years: List<Text> = ["2025-26", "2026-27", "2027-28"]
const numbers: List<Text> = ["A", "B", "C", "D"]

// The first or the last day of one of the years.
fn draw_day(edit rng: random.Rng) -> (Text, Text) {
  at = rng.below(three_years.size)
  (if rng.below(2) == 0 { "{2025 + at}-04-01" } else { "{2026 + at}-03-31" }, three_years[at])
}

// Each advance has 400 of tax and each invoice 300. A part of 333 has a share that isn't whole.
fn enter_drawn_bills(acme: Customer, edit rng: random.Rng) -> List<Counted> {
  var counted = List<Counted>()
  for reference in ["X", "Y"] {
    (day, year) = draw_day(edit rng)
    _ = acme.pay_ahead(reference, day, 4000)
    counted.push(Counted { reference, paid: none, on: none, year, tax: 400 })
  }

  var bills = List<(Int, Text)>()
  for number in numbers {
    (day, year) = draw_day(edit rng)
    id = acme.bill(number, day, 3000)
    bills.push((id, year))
    for reference in ["X", "Y"] {
      amount = [0, 333, 1000, 1000][rng.below(4)]
      if amount > 0 { _ = added(acme.use_advance(reference, id, amount)) }
    }

    if rng.below(2) == 0 { acme.pay("R-{number}", draw_day(edit rng).0, number, 1000) }
  }

  for at, (id, year) in bills {
    (invoice, on) = (replies.invoice(acme, id), numbers[at])
    for replies.Paid { reference, withheld, .. } in invoice.payments {
      counted.push(Counted { reference, paid: on, on, year, tax: withheld })
    }

    for replies.Paid { reference, withheld, .. } in invoice.advances {
      counted[if reference == "X" { 0 } else { 1 }].tax -= withheld
      counted.push(Counted { reference, paid: none, on, year, tax: withheld })
    }
  }

  counted
}

fn draw_names(edit rng: random.Rng, fewest: Int) -> List<Text> {
  loop {
    names = some_of(edit rng, numbers)
    if names.size >= fewest { return names }
  }
}

fn file_drawn_lines(
  acme: Customer,
  edit rng: random.Rng,
  fewest_names: Int = 0,
) -> List<FiledLine> {
  var filed = List<(Int, Text, List<List<Text>>)>()
  for year in three_years.reversed() {
    names = List.filled_by(rng.below(4), _ => draw_names(edit rng, fewest_names))
    bodies = names.map(invoices => {
      tax = [30, 100, 100, 250][rng.below(4)]
      "\{'tax':{tax},'invoices':[{invoices.map(number => "'{number}'").join(",")}]}"
    })

    filed.push((added(acme.file(4, bodies.join(","), year)), year, names))
  }

  var lines = List<FiledLine>()
  for (statement, year, names) in filed {
    for at, replies.Line { tax, supports, .. } in replies.statement(acme, statement).lines {
      lines.push(FiledLine { statement, line: at + 1, year, tax, invoices: names[at], supports })
    }
  }

  lines
}

fn overall(rows: [replies.Totals]) -> List<Rupees> {
  [
    rows.sum(row => row.withheld),
    rows.sum(row => row.documented),
    rows.sum(row => row.reported),
    rows.sum(row => row.unmatched),
  ]
}

test "the years by invoice agree with a slow model, and no rupee is lost or counted twice" (
  seed: Int,
) {
  set_time_limit(5m)
  with_customer(acme => {
    var rng = random.new(seed)
    counted = enter_drawn_bills(acme, edit rng)
    lines = file_drawn_lines(acme, edit rng)

    (by_invoice, by_receipt) = (replies.years(acme, "invoice"), replies.years(acme, "receipt"))
    expect by_invoice == totals_by_invoice(three_years, counted, lines)
    expect three_years.filter_map(year => replies.totals(acme, year, "invoice")) == by_invoice

    expect overall(by_invoice) == overall(by_receipt)
    for row in by_invoice + by_receipt {
      expect row.withheld == row.documented + row.unsupported
      expect 0 <= row.documented_in_other_years <= row.documented <= row.withheld
    }
  })
}

fn FiledLine.gives(self, reference: Str) -> Rupees {
  @supports.filter(each => each.reference == reference).sum(each => each.amount)
}

fn Counted.is_on_any(self, invoices: [Text]) -> Bool {
  @on is some(number) and invoices.has(number)
}

test "lines that name only invoices support only their tax, and document only their years" (
  seed: Int,
) {
  set_time_limit(5m)
  with_customer(acme => {
    var rng = random.new(seed)
    counted = enter_drawn_bills(acme, edit rng)
    lines = file_drawn_lines(acme, edit rng, fewest_names: 1)

    // Whichever invoices are picked, the lines that name no others give an advance only their tax.
    for bits in 0..(1 << numbers.size) {
      chosen = picked(numbers, bits)
      within = lines.filter(line => line.invoices.all(number => chosen.has(number)))
      for reference in ["X", "Y"] {
        parts = counted.filter(part => part.reference == reference and part.is_on_any(chosen))
        expect within.sum(line => line.gives(reference)) <= parts.sum(part => part.tax)
      }
    }

    for year in three_years {
      documented = replies.totals(acme, year, "invoice")?.documented else 0
      here = counted.filter(part => part.year == year)
      named = here.filter(part => lines.any(line => part.is_on_any(line.invoices)))
      naming = lines.filter(line => here.any(part => part.is_on_any(line.invoices)))
      expect documented <= min(named.sum(part => part.tax), naming.sum(line => line.tax))
    }
  })
}
