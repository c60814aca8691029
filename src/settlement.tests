import random

fn day(text: Str) -> Date { Date.parse(text) else panic("a test's date is well formed") }

// A fee of 1,00,000 with 18% GST, from which 10,000 may be withheld.
const fee = Charge { amount: 100_000, gst: 18_000, percent: 10 }

fn paid(cash: Amount, stated: Amount? = none, on: Str = "2026-05-10") -> Payment {
  Payment { received_on: day(on), cash, stated }
}

fn withheld_and_open(bill: Bill) -> (List<Rupees>, Rupees) {
  settled = settle(bill)
  (settled.withheld_by_payment, settled.balance.open)
}

fn after(payments: List<Payment>) -> (List<Rupees>, Rupees) {
  withheld_and_open(Bill { charges: [fee], payments })
}

test "tax leaves out GST, and is rounded once to the nearest rupee" {
  expect tax_on([fee, Charge { amount: 5000, gst: 900, percent: 2 }]) == 10_100
  expect tax_on([Charge { amount: 14.99, gst: 0, percent: 10 }]) == 1
  expect tax_on([Charge { amount: 15, gst: 0, percent: 10 }]) == 2
  expect tax_on(List.filled(3, Charge { amount: 4, gst: 0, percent: 10 })) == 1
  expect tax_on([Charge { amount: 100_000_000_000, gst: 0, percent: 100 }]) == 100_000_000_000
}

test "a shortfall is tax up to what the rates allow, and underpayment beyond that" {
  expect after([]) == ([], 118_000)
  expect after([paid(108_000)]) == ([10_000], 0)
  expect after([paid(105_000)]) == ([10_000], 3000)
  expect after([paid(116_000)]) == ([2000], 0)
  expect after([paid(118_000)]) == ([0], 0)
  expect after([paid(118_000.01)]) fails Overpaid {}
}

test "a remittance advice is believed, but not beyond the rates or the shortfall" {
  expect after([paid(108_000, stated: 0)]) == ([0], 10_000)
  expect after([paid(108_000, stated: 2000)]) == ([2000], 8000)
  expect after([paid(106_200, stated: 11_800)]) == ([10_000], 1800)
  expect after([paid(115_000, stated: 10_000)]) == ([3000], 0)
}

test "instalments withhold the tax once between them" {
  expect after([paid(54_000), paid(54_000)]) == ([10_000, 0], 0)
  expect after([paid(54_000), paid(54_000, stated: 5000)]) == ([5000, 5000], 0)
  expect after([paid(50_000, stated: 8000), paid(50_000, stated: 8000)]) == ([8000, 2000], 8000)
}

test "a shortfall that's later paid in cash wasn't tax" {
  expect after([paid(108_000), paid(10_000)]) == ([0, 0], 0)
}

test "tax is still to come only while there's a balance to withhold it from" {
  for (cash, to_come) in [(Rupees(54_000), Rupees(10_000)), (115_000, 3000), (118_000, 0)] {
    expect settle(Bill { charges: [fee], payments: [paid(cash, stated: 0)] }).balance.tax_to_come
      == to_come
  }
}

// A tenth of the fee is credited on 1 June.
fn after_credit(payments: List<Payment>) -> (List<Rupees>, Rupees) {
  charge = Charge { amount: 10_000, gst: 1800, percent: 10 }
  credits: List<Credit> = [Credit { issued_on: day("2026-06-01"), charge }]
  withheld_and_open(Bill { charges: [fee], credits, payments })
}

test "a credit note that comes before the payment lowers the tax" {
  expect after_credit([paid(97_200, on: "2026-06-01")]) == ([9000], 0)
  expect after_credit([paid(96_200, on: "2026-06-01")]) == ([9000], 1000)
  expect after_credit([paid(106_200, on: "2026-06-01")]) == ([0], 0)
  expect after_credit([paid(96_200, stated: 10_000, on: "2026-06-01")]) == ([10_000], 0)
}

test "a credit note that comes after the payment leaves its tax withheld" {
  expect after_credit([paid(96_200)]) == ([10_000], 0)
  expect after_credit([paid(108_000)]) == ([10_000], -11_800)
}

test "after a credit note between instalments, the last one shows what was kept back" {
  expect after_credit([paid(50_000), paid(46_200, on: "2026-07-01")]) == ([10_000, 0], 0)
  expect after_credit([paid(50_000), paid(47_200, on: "2026-07-01")]) == ([9000, 0], 0)
}

fn note(amount: Amount, gst: Amount, on: Str) -> Credit {
  Credit { issued_on: day(on), charge: Charge { amount, gst, percent: 10 } }
}

test "one day's credit notes fit together or not at all, in whatever order they come" {
  var credits: List<Credit> = [
    note(5000, 900, "2026-06-01"),
    note(5000, 900, "2026-06-01"),
    note(1000, 180, "2026-07-01"),
  ]
  if each(false, true) { credits.reverse() }
  bill = Bill { charges: [fee], credits }
  expect withheld_and_open(Bill { ..copy bill, payments: [paid(97_200)] }) == ([9000], -1180)
  expect withheld_and_open(Bill { ..bill, payments: [paid(102_600)] }) == ([10_000], -7580)
}

test "if the credit notes of several days fit, the latest day counts" {
  charges: List<Charge> = [Charge { amount: 1005, gst: 0, percent: 10 }]
  credits: List<Credit> = [note(1, 0, "2026-06-01")]
  expect withheld_and_open(Bill { charges, credits, payments: [paid(904)] }) == ([100], 0)
}

test "a shortfall doesn't fit if it's more than all of the credit notes and the tax that's left" {
  charges: List<Charge> = [Charge { amount: 1005, gst: 0, percent: 10 }]
  credits: List<Credit> = [note(0.40, 0, "2026-05-01")]
  expect withheld_and_open(Bill { charges, credits, payments: [paid(904)] }) == ([100], 0.60)
}

test "stated tax and an advance's count toward a fit, unless they exceed it" {
  expect after_credit([paid(50_000), paid(47_200, stated: 4000)]) == ([5000, 4000], 0)
  expect after_credit([paid(50_000), paid(47_200, stated: 9000)]) == ([0, 9000], 0)
  expect after_credit([paid(50_000), paid(47_200, stated: 9500)]) == ([500, 9500], -1000)

  advances: List<Prepaid> = [Prepaid { cash: 85_500, withheld: 9500 }]
  credits: List<Credit> = [note(10_000, 1800, "2026-06-01")]
  expect withheld_and_open(Bill { charges: [fee], advances, credits, payments: [paid(11_700)] })
    == ([500], -1000)
}

fn draw_day(edit rng: random.Rng) -> Date { day("2026-05-0{1 + rng.below(5)}") }

// The customer takes the notes up to a day, withholds the tax on the rest, and pays in instalments
// on any days. An advance and a stated payment may each have a part of that tax.
test "a customer who takes some credit notes and the tax on the rest is understood" (seed: Int) {
  var rng = random.new(seed)
  credits = List.filled_by(rng.below(6), _ => {
    amount = 1 + rng.below(10_000)
    charge = Charge { amount: Rupees(amount), gst: Rupees.units(18 * amount), percent: 10 }
    Credit { issued_on: draw_day(edit rng), charge }
  })

  last_taken = draw_day(edit rng)
  taken = credits.filter(credit => credit.issued_on <= last_taken).map(credit => credit.charge)
  tax = tax_on([Charge { ..fee, amount: fee.amount - taken.sum(charge => charge.amount) }])

  ahead = Prepaid { cash: 9000, withheld: Rupees(1000 * rng.below(3)) }
  var payments: List<Payment> = [
    Payment { received_on: draw_day(edit rng), cash: 5000, stated: Rupees(1000 * rng.below(3)) },
    Payment { received_on: draw_day(edit rng), cash: 6000, stated: none },
    Payment { received_on: draw_day(edit rng), cash: 98_000 - total_of(taken) - tax, stated: none },
  ]
  payments.sort_by(payment => payment.received_on)

  balance = settle(Bill { charges: [fee], advances: [ahead], credits, payments }).balance
  expect balance.withheld == tax and balance.open == total_of(taken) - balance.credits
}

test "tax that was withheld on an advance isn't expected again" {
  bill = Bill { charges: [fee], advances: [Prepaid { cash: 45_000, withheld: 5000 }] }
  expect settle(bill).balance.tax_to_come == 5000
  expect withheld_and_open(Bill { ..copy bill, payments: [paid(63_000)] }) == ([5000], 0)

  // The customer withholds the whole 10,000 again, so they've underpaid.
  again = paid(58_000, stated: each(none, some(Amount(10_000))))
  expect withheld_and_open(Bill { ..copy bill, payments: [again] }) == ([5000], 5000)
  expect settle(Bill { ..bill, payments: [paid(68_001)] }) fails Overpaid {}
}

test "a part of an advance takes its share of the tax, as far as the invoice can use it" {
  advance = Prepaid { cash: 90_000, withheld: 10_000 }
  expect advance.draw(20_000, tax_due: 10_000) == Prepaid { cash: 18_000, withheld: 2000 }
  expect advance.draw(59_000, tax_due: 5000) == Prepaid { cash: 54_000, withheld: 5000 }
  expect advance.draw(95_000, tax_due: 0) == Prepaid { cash: 90_000, withheld: 5000 }
  expect advance.draw(100_000, tax_due: 0) == advance
  expect advance.draw(100_000.01, tax_due: 0) is none
}
