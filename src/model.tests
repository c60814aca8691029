// Takes generated actions on the server and on a plain model of the books, which is written from
// README.md and NOTES.md, and uses none of the server's rules.
import json
import time { Date }
import server/scenarios { Reply }
import ./bodies { credit_note }
import ./draws { picked }
import ./harness { Customer, added, with_customer }
import ./replies { Deduction, Invoice, Paid, Totals }
import ./values { Rupees }
import ./years { Counted, FiledLine, totals_by_invoice }

with harness

// Invoices a and b are each for 1,000 and 180 of GST, at 10%. An advance of 900 and 100 of tax is
// received in quarter 1, which is also a's.
type Number = a | b
type Name = a | b | advance | unknown
type Tenths = Int where 1 <= it <= 12  // of an invoice's fee, or of its tax
type Stated = Int where 0 <= it <= 12
type Quarter = Int where 1 <= it <= 6  // 5 and 6 are in 2027-28

// Documents are dated the 10th of a quarter's second month, and a line so many days after that.
table Lag    | days: Int {
  too_early  | -8
  earliest   | -7
  day_before | -1
  same_day   | 0
  latest     | 120
  too_late   | 121
}

data Line { fifths: Tenths, names: List<Name>, lag: Lag? }  // of an invoice's tax
type Lines = List<Line> where it.size <= 3

type Action =
  | pay(Number, Tenths, Quarter, Stated?)
  | take_back_payment
  | credit(Number, Tenths, Quarter, is_day_after: Bool)
  | take_back_credit
  | use_advance(Number, Tenths)
  | release_advance(Number)
  | file(Quarter, Lines)
  | change_deducts_on

type Actions = List<Action> where it.size <= 16

fn year_of(quarter: Quarter) -> Text {
  if quarter <= 4 { "2026-27" } else { "2027-28" }
}

// A day in the quarter's second month. These sort as their text does.
fn day_in(quarter: Quarter, day: Int = 10) -> Text {
  months = quarter * 3 + 1
  "{2026 + months / 12}-{(months % 12 + 1).zero_pad(2)}-{day}"
}

fn date_in(quarter: Quarter) -> Date { Date.parse(day_in(quarter)) else panic("it's a date") }

data Payment { id: Int, reference: Text, quarter: Quarter, cash: Rupees, stated: Rupees? }
data Credit { id: Int, step: Int, on: Text, tenths: Int }
data Prepaid { id: Int, step: Int, amount: Rupees, withheld: Rupees = 0 }
data Filed { id: Int, lines: Lines }

type Bill {
  id: Int,
  number: Number,
  quarter: Quarter,
  payments: List<Payment> = [],  // by their days, and then their references
  credits: List<Credit> = [],
  prepaid: Prepaid? = none,
}

type Model { bills: List<Bill>, statements: Map<Int, Filed> = Map(), is_on_payment: Bool = false }

// ## Invoices

const nothing: Rupees = 0

fn Prepaid.cash(self) -> Rupees { @amount - @withheld }
fn Bill.ahead(self) -> Rupees { @prepaid?.withheld else 0 }
fn Bill.cash(self) -> Rupees { (@prepaid?.cash() else 0) + @payments.sum(each => each.cash) }
fn Bill.shortfall(self) -> Rupees { 1180 - @cash() - @ahead() }

fn Bill.tenths_credited(self, by: Str = "9999") -> Int {
  @credits.filter(credit => credit.on <= by).sum(credit => credit.tenths)
}

fn Bill.tax_left(self, tenths_credited: Int) -> Rupees {
  max(Rupees(100 - 10 * tenths_credited) - @ahead(), nothing)
}

// The tax on the invoice less the credit notes up to the latest day that explains its cash.
fn Bill.tax_that_fits(self) -> Rupees? {
  short = 1180 - @cash()
  if short > Rupees(100 + 108 * @tenths_credited()) { return none }
  days = [Text("")] + @credits.map(credit => credit.on).sorted()
  day = try days.last_where(on => short == Rupees(100 + 108 * @tenths_credited(by: on)))
  Rupees(100 - 10 * @tenths_credited(by: day))
}

fn Bill.withheld_by_payment(self) -> List<Rupees> {
  var shares = List<Rupees>()
  for payment in @payments {
    shares.push(min(payment.stated else 0, min(@tax_left(0), @shortfall()) - shares.sum()))
  }

  if @payments.find_where(payment => payment.stated is none) is some(first) {
    due = @tax_left(@tenths_credited(by: day_in(@payments[first].quarter)))
    last_day = day_in(@payments[@payments.size - 1].quarter)
    kept_back = @shortfall() - Rupees(118 * @tenths_credited(by: last_day))
    counted = @ahead() + @payments.sum(payment => payment.stated else 0)
    shares[first] = if @tax_that_fits() is some(tax) and counted <= tax {
      tax - counted
    } else {
      max(min(due, kept_back) - shares.sum(), nothing)
    }
  }

  shares
}

fn Bill.invoice(self) -> Invoice {
  (shares, credits) = (@withheld_by_payment(), Rupees(118 * @tenths_credited()))
  open = @shortfall() - shares.sum() - credits
  Invoice {
    cash: @cash(),
    withheld: @ahead() + shares.sum(),
    credits,
    open,
    tax_to_come: max(min(@tax_left(@tenths_credited()) - shares.sum(), open), nothing),
    advances: if @prepaid is some(part) {
      [Paid { reference: "ADV", cash: part.cash(), withheld: part.withheld }]
    } else {
      []
    },
    payments: List.filled_by(shares.size, at => Paid {
      reference: @payments[at].reference,
      cash: @payments[at].cash,
      withheld: shares[at],
    }),
  }
}

// ## Actions

fn Bill.pay(
  edit self,
  acme: Customer,
  reference: Str,
  tenths: Int,
  quarter: Quarter,
  stated: Stated?,
) {
  (cash, tax) = (Rupees(100 * tenths), stated.map(tenths_of_tax => Rupees(10 * tenths_of_tax)))
  reply = acme.receive(reference, day_in(quarter), [bodies.payment(@number.name, cash, tax)])
  if cash > @shortfall() { return expect_conflict(reply) }

  @payments.push(Payment { id: added(reply), reference, quarter, cash, stated: tax })
  @payments.sort_by(each => (each.quarter, each.reference[..]))
}

fn Bill.credit(edit self, acme: Customer, step: Int, tenths: Int, on: Str) {
  body = credit_note("C{step}", on, 100 * tenths, gst: Rupees(18 * tenths))
  reply = acme.post("/invoices/{@id}/credit-notes", body)
  if @tenths_credited() + tenths > 10 { return expect_conflict(reply) }

  @credits.push(Credit { id: reply.int_at("credit_notes.{@credits.size}.id"), step, on, tenths })
}

fn Model.use_advance(edit self, acme: Customer, step: Int, number: Number, amount: Int) {
  left = 1000 - @bills.sum(bill => bill.prepaid?.amount else 0)
  edit bill = @bills[Int(number)]
  reply = acme.use_advance("ADV", bill.id, amount)
  if bill.prepaid is not none or Rupees(amount) > min(left, bill.shortfall()) {
    return expect_conflict(reply)
  }

  bill.prepaid = Prepaid { id: reply.int_at("advances.0.id"), step, amount: Rupees(amount) }
}

// The tax that's left by the credit notes that were entered before its part of the advance.
fn Bill.tax_for_advance(self) -> Rupees {
  used_at = @prepaid?.step else 0
  Rupees(100 - 10 * @credits.filter(credit => credit.step < used_at).sum(credit => credit.tenths))
}

fn Model.split_advance(edit self) {
  var cash_left = Rupees(900), tax_left = Rupees(100)
  for at in [0, 1].sorted_by(each => @bills[each].prepaid?.step else 0) {
    due = @bills[at].tax_for_advance()
    edit part = @bills[at].prepaid else continue
    whole = (cash_left + tax_left).units
    share = Rupees.units((2 * tax_left.units * part.amount.units + whole) / (2 * whole))
    part.withheld = part.amount - min(part.amount - min(share, due), cash_left)
    cash_left -= part.cash()
    tax_left -= part.withheld
  }

  for (giver, taker) in [(0, 1), (1, 0)] {
    excess = @bills[giver].ahead() - @bills[giver].tax_for_advance()
    room = @bills[taker].tax_for_advance() - @bills[taker].ahead()
    passed = max(min(min(excess, room), @bills[taker].prepaid?.cash() else 0), nothing)
    if edit @bills[giver].prepaid is some(part) { part.withheld -= passed }
    if edit @bills[taker].prepaid is some(part) { part.withheld += passed }
  }
}

fn Line.tax(self) -> Rupees { Rupees(20 * @fifths) }

// A long lag counts from the quarter before, so that the date isn't after the line's own.
fn Line.dated(self, quarter: Quarter) -> Date? {
  days = try @lag?.days
  from = if days < 120 { date_in(quarter) } else { try date_in(quarter).plus_months(-3) }
  from.plus_days(days)
}

fn Line.is_dated(self) -> Bool { @names.is_empty() and @lag is not none }
fn Line.is_plain(self) -> Bool { @names.is_empty() and @lag is none }

fn Line.body(self, quarter: Quarter) -> Text {
  dated = if @dated(quarter) is some(day) { "'{day}'" } else { "null" }
  invoices = @names.filter(name => name != :advance).map(name => "'{name.name}'").join(",")
  advances = if @names.has(:advance) { "'ADV'" } else { "" }
  "\{'tax':{@tax()},'dated':{dated},'invoices':[{invoices}],'advances':[{advances}]}"
}

data Reopened is json.Json { reference: Text, amount: Rupees }

fn Model.file(edit self, acme: Customer, quarter: Quarter, lines: Lines) {
  (before, predecessor) =
    (replies.deductions(acme), @statements.get(quarter).map(filed => filed.id))
  period = "'year':'{year_of(quarter)}','quarter':{(quarter - 1) % 4 + 1}"
  replaces = if predecessor is some(id) { "{id}" } else { "null" }
  listed = lines.map(line => line.body(quarter)).join(",")
  body = "\{{period},'replaces':{replaces},'lines':[{listed}]}"
  reply = acme.post("/statements", body)
  @statements[quarter] = Filed { id: added(reply), lines }

  var lost = List<Reopened>()
  for at, now in replies.deductions(acme) {
    amount = before[at].documented - now.documented
    if amount > 0 { lost.push(Reopened { reference: now.reference, amount }) }
  }

  expect replies.decoded<List<Reopened>>(reply, "reopened").sorted_by(each => each.reference[..])
    == lost
  if predecessor is some(id) {
    replaced = replies.statement(acme, id)
    expect not replaced.is_current and replaced.lines.all(line => line.supports.is_empty())
  }
}

fn expect_conflict(reply: Reply) { expect reply.status() == 409 }

fn Model.act(edit self, acme: Customer, step: Int, action: Action) {
  match action {
    :pay(number, tenths, quarter, stated) =>
      @bills[Int(number)].pay(acme, "R{step}", tenths, quarter, stated)
    :credit(number, tenths, quarter, is_day_after) => @bills[Int(number)].credit(
      acme,
      step,
      tenths,
      day_in(quarter, if is_day_after { 11 } else { 10 }),
    )
    :use_advance(number, tenths) => @use_advance(acme, step, number, 100 * tenths)
    :file(quarter, lines) => @file(acme, quarter, lines)
    :change_deducts_on => {
      @is_on_payment = not @is_on_payment
      acme.deduct_on(if @is_on_payment { "payment" } else { "booking" })
    }
    :take_back_payment => {
      oldest = @bills.flat_map(bill => bill.payments.map(each => each.id)).min() else return
      expect acme.delete("/receipts/{oldest}").status() == 204
      for edit bill in @bills { bill.payments.retain(each => each.id != oldest) }
    }
    :take_back_credit => {
      edit bill = @bills.first_where(each => not each.credits.is_empty()) else return
      expect acme.delete("/invoices/{bill.id}/credit-notes/{bill.credits.remove(0).id}").status()
        == 204
    }
    :release_advance(number) => {
      edit bill = @bills[Int(number)]
      part = bill.prepaid.take() else return
      expect acme.delete("/invoices/{bill.id}/advances/{part.id}").status() == 204
    }
  }
}

// ## Matching
// Which line supports which deduction is an inference, so the model takes the server's choice. It
// checks that the choice is allowed and supports as much as it could, and works out the reports.

data Withheld {
  reference: Text,
  invoice: Text?,
  tax: Rupees,
  names: List<Name>,
  from: Quarter,  // the first quarter that it isn't ahead of
  received: Quarter,
  deducted: Deducted,
}

data Deducted { on: Date, is_receipts_date: Bool }

fn Model.deducted(self, bill: Bill, received: Quarter) -> Deducted {
  is_receipts_date = @is_on_payment or received <= bill.quarter
  Deducted { on: date_in(if is_receipts_date { received } else { bill.quarter }), is_receipts_date }
}

fn Model.to_be_deducted(self, bill: Bill) -> Deducted? {
  if @is_on_payment {
    none
  } else {
    Deducted { on: date_in(bill.quarter), is_receipts_date: false }
  }
}

fn Bill.name(self) -> Name {
  if @number == :a { :a } else { :b }
}

fn Model.withheld(self) -> List<Withheld> {
  users = @bills.filter(bill => bill.prepaid is not none).map(bill => bill.name())
  var all: List<Withheld> = [
    Withheld {
      reference: "ADV",
      invoice: none,
      tax: 100,
      names: users + [Name.advance],
      from: 1,
      received: 1,
      deducted: Deducted { on: Date { year: 2026, month: 4, day: 1 }, is_receipts_date: true },
    },
  ]
  for bill in @bills {
    for at, tax in bill.withheld_by_payment() {
      Payment { reference, quarter, .. } = bill.payments[at]
      if tax == 0 { continue }
      all.push(Withheld {
        reference,
        invoice: bill.number.name,
        tax,
        names: [bill.name()],
        from: if @is_on_payment { quarter } else { min(bill.quarter, quarter) },
        received: quarter,
        deducted: @deducted(bill, quarter),
      })
    }
  }

  all.sorted_by(each => each.reference[..])
}

data Reported {
  statement: Int,
  at: Int,
  quarter: Quarter,
  line: Line,
  supports: List<replies.Support>,
}

fn Reported.allows(self, names: [Name], from: Quarter, deducted: Deducted?) -> Bool {
  if not @line.names.is_empty() { return names.any(name => @line.names.has(name)) }
  Deducted { on, is_receipts_date } = deducted else return false
  day = @line.dated(@quarter) else return from <= @quarter
  (if is_receipts_date { -7 } else { 0 }) <= day.day_number() - on.day_number() <= 120
}

fn Model.reported(self, acme: Customer) -> List<Reported> {
  var all = List<Reported>()
  for quarter, filed in @statements {
    statement = replies.statement(acme, filed.id)
    expect statement.is_current and statement.lines.size == filed.lines.size
    for at, shown in statement.lines {
      expect shown.tax == filed.lines[at].tax() and shown.unmatched >= 0
      expect shown.supports.sum(each => each.amount) + shown.unmatched == shown.tax
      all.push(Reported {
        statement: filed.id,
        at,
        quarter,
        line: filed.lines[at],
        supports: shown.supports,
      })
    }
  }

  all
}

fn documented(lines: [Reported], deduction: Withheld) -> Rupees {
  lines
    .flat_map(each => each.supports)
    .filter(each => each.reference == deduction.reference)
    .sum(each => each.amount)
}

// Some deductions may get all that they withheld, and the rest no more than the lines that allow
// them report. The lowest such limit can always be met (max-flow min-cut).
fn most_for(lines: [Reported], deductions: [Withheld]) -> Rupees {
  var most = deductions.sum(each => each.tax)
  for bits in 0..(1 << deductions.size) {
    rest = picked(deductions, bits)
    allowing =
      lines.filter(line => rest.any(each => line.allows(each.names, each.from, each.deducted)))
    full = deductions.sum(each => each.tax) - rest.sum(each => each.tax)
    most = min(most, full + allowing.sum(each => each.line.tax()))
  }

  most
}

// An invoice's name reaches only its own part of the advance, which is the first deduction.
fn Model.as_names_reach(self, deductions: [Withheld]) -> List<Withheld> {
  advance = deductions[0]
  parts = @bills.map(bill => Withheld {
    ..copy advance,
    tax: bill.ahead(),
    names: [bill.name(), :advance],
  })

  unused = Withheld {
    ..copy advance,
    tax: advance.tax - parts.sum(each => each.tax),
    names: [:advance],
  }

  (parts + [unused] + deductions[1..]).filter(each => each.tax > 0)
}

// The lines support all that they could, but for what may be waiting for tax that's still to come.
fn Model.expect_full_use(self, lines: [Reported], deductions: [Withheld]) {
  for line in lines {
    for support in line.supports {
      expect deductions.any(
        each => each.reference == support.reference
          and line.allows(each.names, each.from, each.deducted)
      )
      expect (support.basis == "named") == not line.line.names.is_empty()
      expect (support.basis == "dated") == line.line.is_dated()
    }
  }

  awaited = @bills.filter(
    bill => lines.any(line => line.allows([bill.name()], bill.quarter, @to_be_deducted(bill)))
  )
  to_come = awaited.sum(bill => bill.invoice().tax_to_come)
  has_names = lines.any(each => not each.line.names.is_empty())
  most = most_for(lines, if has_names { @as_names_reach(deductions) } else { copy deductions })
  expect most - to_come <= deductions.sum(each => documented(lines, each)) <= most
}

// A plain line supports its own quarter first, unless it's one invoice's tax to come.
fn Model.expect_no_early_waiting(self, lines: [Reported], deductions: [Withheld]) {
  for Reported { quarter, line, supports, .. } in lines {
    if not line.is_plain() or supports.sum(each => each.amount) == line.tax() { continue }
    if not @is_on_payment and @bills.any(bill => bill.invoice().tax_to_come == line.tax()) {
      continue
    }

    for own in deductions.filter(each => each.from <= quarter <= each.received) {
      expect documented(lines, own) == own.tax
    }
  }
}

fn Model.deduction(self, withheld: Withheld, lines: [Reported]) -> Deduction {
  supported = documented(lines, withheld)
  expect supported <= withheld.tax
  Deduction {
    reference: withheld.reference,
    invoice: withheld.invoice,
    deducted_on: "{withheld.deducted.on}",
    year: year_of(withheld.received),
    withheld: withheld.tax,
    documented: supported,
    unsupported: withheld.tax - supported,
    status: if supported == withheld.tax {
      "documented"
    } else if @statements.has(withheld.received) {
      "unreported"
    } else {
      "no_statement"
    },
  }
}

fn totals(year: Str, all_lines: [Reported], all_withheld: [Withheld]) -> Totals? {
  lines = all_lines.filter(line => year_of(line.quarter) == year)
  deductions = all_withheld.filter(each => year_of(each.received) == year)
  if lines.is_empty() and deductions.is_empty() { return none }

  (withheld, reported) = (deductions.sum(each => each.tax), lines.sum(each => each.line.tax()))
  supported = deductions.sum(each => documented(all_lines, each))
  Totals {
    withheld,
    documented: supported,
    documented_in_other_years: supported - deductions.sum(each => documented(lines, each)),
    unsupported: withheld - supported,
    reported,
    unmatched: reported - all_withheld.sum(each => documented(lines, each)),
  }
}

fn Model.years_by_invoice(self, lines: [Reported]) -> List<Totals> {
  unused = 100 - @bills.sum(bill => bill.ahead())
  var counted: List<Counted> = [
    Counted { reference: "ADV", paid: none, on: none, year: year_of(1), tax: unused },
  ]
  for bill in @bills {
    (on, year) = (Text(bill.number.name), year_of(bill.quarter))
    counted.push(Counted { reference: "ADV", paid: none, on, year, tax: bill.ahead() })
    for at, tax in bill.withheld_by_payment() {
      counted.push(Counted { reference: bill.payments[at].reference, paid: on, on, year, tax })
    }
  }

  filed = lines.map(each => FiledLine {
    statement: each.statement,
    line: each.at + 1,
    year: year_of(each.quarter),
    tax: each.line.tax(),
    invoices: each.line.names.map(name => Text(name.name)),
    supports: each.supports,
  })

  totals_by_invoice(["2026-27", "2027-28"], counted, filed)
}

fn left_by(lines: [Reported], deductions: [Withheld]) -> List<Withheld> {
  deductions.map(each => Withheld { ..copy each, tax: each.tax - documented(lines, each) })
}

fn Model.expect_same_books(self, acme: Customer) {
  for bill in @bills { expect replies.invoice(acme, bill.id) == bill.invoice() }

  // Lines with names go first. Plain lines and dated lines each use all that the others leave.
  (lines, withheld) = (@reported(acme), @withheld())
  named = lines.filter(each => not each.line.names.is_empty())
  @expect_full_use(named, withheld)
  (plain, dated) =
    (lines.filter(each => each.line.is_plain()), lines.filter(each => each.line.is_dated()))
  @expect_full_use(plain, left_by(named + dated, withheld))
  @expect_full_use(dated, left_by(named + plain, withheld))
  @expect_no_early_waiting(lines, withheld)

  expect replies.deductions(acme) == withheld.map(each => @deduction(each, lines))
  years = ["2026-27", "2027-28"].filter_map(year => totals(year, lines, withheld))
  expect replies.totals_in(acme.accountant.get("/years")) == years
  expect replies.years(acme, "invoice") == @years_by_invoice(lines)
}

test "the server agrees with a plain model of the books" (quarter_of_b: Quarter, actions: Actions) {
  set_time_limit(5m)
  with_customer(acme => {
    _ = acme.pay_ahead("ADV", "2026-04-01", 1000)
    var model = Model {
      bills: [
        Bill { id: acme.bill("a", day_in(1), 1000), number: :a, quarter: 1 },
        Bill { id: acme.bill("b", day_in(quarter_of_b), 1000), number: :b, quarter: quarter_of_b },
      ],
    }

    for step, action in actions {
      model.act(acme, step, action)
      model.split_advance()
      model.expect_same_books(acme)
    }
  })
}
