// A slow model of the totals by invoice, which is written from NOTES.md, and drawn books for it.
import random
import server/test_db
import ./harness { Customer, added, with_customer }
import ./replies

with harness

// Some of a deduction's tax. The deduction goes by its receipt and the invoice that it paid, and
// the tax is `on` that invoice, or on one that uses the advance.
pub data Counted { reference: Text, paid: Text?, on: Text?, year: Text, tax: Rupees }

pub data FiledLine {
  statement: Int,
  line: Int,
  year: Text,
  tax: Rupees,
  invoices: List<Text>,
  supports: List<replies.Support>,
}

// Support that a line gives an advance by an invoice's name.
data Reached { statement: Int, line: Int, reference: Text, invoice: Text, amount: Rupees }

// Where a line has several names, that's the server's choice, and the API doesn't show it.
fn reached_by_names() -> List<Reached> {
  test_db.rows("""
    select statement_id, line, reference, number, (amount * 100)::bigint
    from support join advance_use on advance_use.id = use_id
      join invoice on invoice.id = advance_use.invoice_id
      join payment on payment.id = payment_id
      join receipt on receipt.id = receipt_id
    """)
    .map(row => {
      cells = row.map(cell => cell else panic("none is null"))
      [statement, line, paise] = [0, 1, 4].map(at => cells[at].to_int() else panic("it's a number"))
        else panic("there are three")
      Reached {
        statement,
        line,
        reference: cells[2],
        invoice: cells[3],
        amount: Rupees.units(paise),
      }
    })
}

data Placed { deduction: (Text, Text?), year: Text, line: Int, amount: Rupees }

fn place_by_names(counted: [Counted], lines: [FiledLine]) -> List<Placed> {
  var placed = List<Placed>(), left = copy counted
  for Reached { statement, line, reference, invoice, amount } in reached_by_names() {
    at = lines.find_where(each => (each.statement, each.line) == (statement, line))
      else panic("only current lines support anything")
    edit part = left.first_where(each => each.reference == reference and each.on == invoice)
      else panic("the invoice uses the advance")
    part.tax -= amount
    expect lines[at].invoices.has(invoice) and part.tax >= 0
    placed.push(Placed { deduction: (reference, none), year: part.year, line: at, amount })
  }

  placed
}

// Hands out the rest of each support in turn, to the earliest year that has room.
fn place(years: [Text], counted: [Counted], lines: [FiledLine]) -> List<Placed> {
  var placed = place_by_names(counted, lines)
  for at in List.filled_by(lines.size, at => at).sorted_by(at => lines[at].year[..]) {
    for support in lines[at].supports {
      deduction = (support.reference, support.invoice)
      var left = support.amount
        - placed.filter(was => was.deduction == deduction and was.line == at).sum(was => was.amount)
      for year in years {
        here =
          counted.filter(part => (part.reference, part.paid) == deduction and part.year == year)
        room = here.sum(part => part.tax)
          - placed
            .filter(was => was.deduction == deduction and was.year == year)
            .sum(was => was.amount)
        placed.push(Placed { deduction, year, line: at, amount: min(left, room) })
        left -= min(left, room)
      }
    }
  }

  placed
}

pub fn totals_by_invoice(
  years: [Text],
  counted: [Counted],
  lines: [FiledLine],
) -> List<replies.Totals> {
  placed = place(years, counted, lines)
  years.filter_map(year => {
    withheld = counted.filter(part => part.year == year).sum(part => part.tax)
    (own, here) = (lines.filter(line => line.year == year), placed.filter(was => was.year == year))
    if withheld == 0 and own.is_empty() { return none }

    (documented, reported) = (here.sum(was => was.amount), own.sum(line => line.tax))
    replies.Totals {
      withheld,
      documented,
      documented_in_other_years: here
        .filter(was => lines[was.line].year != year)
        .sum(was => was.amount),
      unsupported: withheld - documented,
      reported,
      unmatched: reported - own.flat_map(line => line.supports).sum(support => support.amount),
    }
  })
}

// ## Drawn books, in which advances are spread over three years

const three_years: List<Text> = ["2025-26", "2026-27", "2027-28"]
const numbers: List<Text> = ["A", "B", "C", "D"]

// The first or the last day of one of the years.
fn draw_day(edit rng: random.Rng) -> (Text, Text) {
  at = rng.below(three_years.size)
  (if rng.below(2) == 0 { "{2025 + at}-04-01" } else { "{2026 + at}-03-31" }, three_years[at])
}

// Each advance has 400 of tax and each invoice 300. A part of 333 has a share that isn't whole.
fn enter_drawn_bills(acme: Customer, edit rng: random.Rng) -> List<Counted> {
  var counted = List<Counted>()
  for reference in ["X", "Y"] {
    (day, year) = draw_day(edit rng)
    _ = acme.pay_ahead(reference, day, 4000)
    counted.push(Counted { reference, paid: none, on: none, year, tax: 400 })
  }

  var bills = List<(Int, Text)>()
  for number in numbers {
    (day, year) = draw_day(edit rng)
    id = acme.bill(number, day, 3000)
    bills.push((id, year))
    for reference in ["X", "Y"] {
      amount = [0, 333, 1000, 1000][rng.below(4)]
      if amount > 0 { _ = added(acme.use_advance(reference, id, amount)) }
    }

    if rng.below(2) == 0 { acme.pay("R-{number}", draw_day(edit rng).0, number, 1000) }
  }

  for at, (id, year) in bills {
    (invoice, on) = (replies.invoice(acme, id), numbers[at])
    for replies.Paid { reference, withheld, .. } in invoice.payments {
      counted.push(Counted { reference, paid: on, on, year, tax: withheld })
    }

    for replies.Paid { reference, withheld, .. } in invoice.advances {
      counted[if reference == "X" { 0 } else { 1 }].tax -= withheld
      counted.push(Counted { reference, paid: none, on, year, tax: withheld })
    }
  }

  counted
}

fn draw_names(edit rng: random.Rng, fewest: Int) -> List<Text> {
  loop {
    names = numbers.filter(_ => rng.below(3) == 0)
    if names.size >= fewest { return names }
  }
}

fn file_drawn_lines(
  acme: Customer,
  edit rng: random.Rng,
  fewest_names: Int = 0,
) -> List<FiledLine> {
  var filed = List<(Int, Text, List<List<Text>>)>()
  for year in three_years.reversed() {
    names = List.filled_by(rng.below(4), _ => draw_names(edit rng, fewest_names))
    bodies = names.map(invoices => {
      tax = [30, 100, 100, 250][rng.below(4)]
      "\{'tax':{tax},'invoices':[{invoices.map(number => "'{number}'").join(",")}]}"
    })

    filed.push((added(acme.file(4, bodies.join(","), year)), year, names))
  }

  var lines = List<FiledLine>()
  for (statement, year, names) in filed {
    for at, replies.Line { tax, supports, .. } in replies.statement(acme, statement).lines {
      lines.push(FiledLine { statement, line: at + 1, year, tax, invoices: names[at], supports })
    }
  }

  lines
}

fn overall(rows: [replies.Totals]) -> List<Rupees> {
  [
    rows.sum(row => row.withheld),
    rows.sum(row => row.documented),
    rows.sum(row => row.reported),
    rows.sum(row => row.unmatched),
  ]
}

test "the years by invoice agree with a slow model, and no rupee is lost or counted twice" (
  seed: Int,
) {
  set_time_limit(5m)
  with_customer(acme => {
    var rng = random.new(seed)
    counted = enter_drawn_bills(acme, edit rng)
    lines = file_drawn_lines(acme, edit rng)

    (by_invoice, by_receipt) = (replies.years(acme, "invoice"), replies.years(acme, "receipt"))
    expect by_invoice == totals_by_invoice(three_years, counted, lines)
    expect three_years.filter_map(year => replies.totals(acme, year, "invoice")) == by_invoice

    expect overall(by_invoice) == overall(by_receipt)
    for row in by_invoice + by_receipt {
      expect row.withheld == row.documented + row.unsupported
      expect 0 <= row.documented_in_other_years <= row.documented <= row.withheld
    }
  })
}

fn FiledLine.gives(self, reference: Str) -> Rupees {
  @supports.filter(each => each.reference == reference).sum(each => each.amount)
}

fn Counted.is_on_any(self, invoices: [Text]) -> Bool {
  @on is some(number) and invoices.has(number)
}

test "lines that name only invoices support only their tax, and document only their years" (
  seed: Int,
) {
  set_time_limit(5m)
  with_customer(acme => {
    var rng = random.new(seed)
    counted = enter_drawn_bills(acme, edit rng)
    lines = file_drawn_lines(acme, edit rng, fewest_names: 1)

    // Whichever invoices are picked, the lines that name no others give an advance only their tax.
    for bits in 0..(1 << numbers.size) {
      picked = numbers.filter(number => ((bits >> (numbers.find(number) else 0)) & 1) == 1)
      within = lines.filter(line => line.invoices.all(number => picked.has(number)))
      for reference in ["X", "Y"] {
        parts = counted.filter(part => part.reference == reference and part.is_on_any(picked))
        expect within.sum(line => line.gives(reference)) <= parts.sum(part => part.tax)
      }
    }

    for year in three_years {
      documented = replies.totals(acme, year, "invoice")?.documented else 0
      here = counted.filter(part => part.year == year)
      named = here.filter(part => lines.any(line => part.is_on_any(line.invoices)))
      naming = lines.filter(line => here.any(part => part.is_on_any(line.invoices)))
      expect documented <= min(named.sum(part => part.tax), naming.sum(line => line.tax))
    }
  })
}
