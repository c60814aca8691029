import random { Rng }
import tasks
import ./harness { Customer, add_customer, added, amounts, open_office, with_customer }
import ./main { with_server }
import ./replies
import ./values { Rate }

with harness

test "tax is withheld from an advance by the same rules as from an invoice" {
  with_customer(acme => {
    id = acme.pay_ahead("ADV", "2026-04-10", 50_000)
    expect amounts(acme.get("/receipts/{id}"), ["cash", "withheld"], "advance.") == "45000 5000"

    short = `{'reference':'SHORT','received_on':'2026-04-10',`
      + `'advance':{'section':'194C','amount':1000,'gst':180,'cash':1100}}`
    expect acme.post("/receipts", short.replace("1100", "1181")).status() == 400
    expect amounts(acme.post("/receipts", short), ["withheld"], "advance.") == "20"
    expect acme.post("/receipts", `{'reference':'R','received_on':'2026-04-10'}`).status() == 400
  })
}

test "an advance's tax isn't expected again, even if the final payment was entered first" {
  with_customer(acme => {
    _ = acme.pay_ahead("ADV", "2026-04-10", 50_000)
    id = acme.bill("A", "2026-08-01")
    is_paid_first = each(false, true)
    if is_paid_first { acme.pay("R1", "2026-08-10", "A", 63_000) }
    _ = added(acme.use_advance("ADV", id, 50_000))
    if not is_paid_first { acme.pay("R1", "2026-08-10", "A", 63_000) }

    expect acme.balance(id) == "108000 10000 0 0"
    expect amounts(acme.get("/invoices/{id}"), ["advances.0.withheld", "payments.0.withheld"])
      == "5000 5000"
  })
}

test "an advance that's spread over two invoices covers the tax of both" {
  with_customer(acme => {
    _ = acme.pay_ahead("ADV", "2026-04-10", 100_000)
    (first, second) = (acme.bill("A", "2026-08-01", 50_000), acme.bill("B", "2026-09-01", 50_000))
    expect acme.use_advance("ADV", first, 59_001).text_at("code") == "overpaid"
    expect amounts(acme.use_advance("ADV", first, 59_000), ["tax_to_come", "open"]) == "0 0"
    expect acme.use_advance("ADV", first, 1).text_at("code") == "duplicate"
    expect amounts(acme.get("/advances"), ["unused_cash", "unused_withheld"], "items.0.")
      == "36000 5000"

    expect acme.use_advance("ADV", second, 41_001).text_at("code") == "advance_used_up"
    expect amounts(acme.use_advance("ADV", second, 41_000), ["tax_to_come", "open"]) == "0 18000"
  })
}

test "an advance covers the tax of two invoices even if the smaller part is used first" {
  with_customer(acme => {
    _ = acme.pay_ahead("ADV", "2026-04-10", 100_000)
    (first, second) = (acme.bill("A", "2026-08-01", 50_000), acme.bill("B", "2026-09-01", 50_000))
    _ = added(acme.use_advance("ADV", second, 41_000))
    _ = added(acme.use_advance("ADV", first, 59_000))
    expect amounts(acme.get("/invoices/{second}"), ["tax_to_come"]) == "0"

    acme.pay("R", "2026-09-10", "B", 9000)
    expect acme.balance(first) == "54000 5000 0 0" and acme.balance(second) == "45000 5000 0 9000"
  })
}

test "an advance's tax isn't expected again once a wrong rate has been corrected" {
  with_customer(acme => {
    _ = acme.pay_ahead("ADV", "2026-04-10", 100_000)
    wrong =
      acme.accountant.post("/rates", `{"section":"194J","percent":2,"starts_on":"2026-08-01"}`)
    first = acme.bill("A", "2026-08-01", 50_000)
    _ = added(acme.use_advance("ADV", first, 50_000))
    expect acme.accountant.delete("/rates/{added(wrong)}").status() == 204
    second = acme.bill("B", "2026-09-01", 50_000)
    _ = added(acme.use_advance("ADV", second, 50_000))

    expect amounts(acme.post("/invoices/{first}/refresh-rates", ""), ["tax_to_come"]) == "0"
    for id in [first, second] { expect acme.balance(id) == "45000 5000 0 9000" }
  })
}

// A has no tax, but is left with 500 of X's. B has all that it's due, so it takes that in place of
// Y's, which goes to C.
test "an advance's tax is passed on through an invoice that uses two advances" {
  with_customer(acme => {
    for reference in ["X", "Y"] { _ = acme.pay_ahead(reference, "2026-04-10", 10_000) }
    lines = `[{'description':'Stamp duty','amount':5000}]`
    a = added(acme.post("/invoices", "\{'number':'A','issued_on':'2026-08-01','lines':{lines}}"))
    (b, c) = (acme.bill("B", "2026-08-01", 10_000), acme.bill("C", "2026-08-01", 10_000))
    for (reference, id) in [("X", b), ("Y", b), ("Y", c), ("X", a)] {
      _ = added(acme.use_advance(reference, id, 5000))
    }

    expect [a, b, c].map(id => acme.balance(id))
      == ["5000 0 0 0", "9000 1000 0 1800", "4000 1000 0 6800"]
  })
}

test "a credit note lowers an invoice's part of an advance's tax only if it was entered first" {
  with_customer(acme => {
    _ = acme.pay_ahead("ADV", "2026-04-10", 100_000)
    (first, second) = (acme.bill("A", "2026-08-01", 50_000), acme.bill("B", "2026-09-01"))
    is_credited_first = each(false, true)
    if is_credited_first { _ = acme.credit(first, "C1", "2026-10-01", has_gst: false) }
    for id in [first, second] { _ = added(acme.use_advance("ADV", id, 45_000)) }
    if not is_credited_first { _ = acme.credit(first, "C1", "2026-10-01", has_gst: false) }

    expect [first, second].map(id => amounts(acme.get("/invoices/{id}"), ["withheld"])).join(" ")
      == if is_credited_first { "4000 4909.09" } else { "4500 4500" }
  })
}

test "two invoices can't use the same advance at once" {
  with_customer(acme => {
    _ = acme.pay_ahead("ADV", "2026-04-10", 50_000)
    ids = ["A", "B"].map(number => acme.bill(number, "2026-08-01"))
    statuses = tasks.map_index(2, i => acme.use_advance("ADV", ids[i], 50_000).status())
    expect statuses.sorted() == [201, 409]
  })
}

test "a corrected rate reaches an advance only when it's entered again" {
  with_customer(acme => {
    wrong =
      acme.accountant.post("/rates", `{"section":"194J","percent":2,"starts_on":"2026-04-01"}`)
    (receipt, id) = (acme.pay_ahead("ADV", "2026-04-01", 50_000), acme.bill("A", "2026-04-05"))
    advance = acme.use_advance("ADV", id, 46_000).int_at("advances.0.id")
    statement = added(acme.file(1, `{'tax':5000,'advances':['ADV']}`))
    expect acme.accountant.delete("/rates/{added(wrong)}").status() == 204
    expect amounts(acme.post("/invoices/{id}/refresh-rates", ""), ["tax_to_come"]) == "9000"

    expect acme.delete("/invoices/{id}/advances/{advance}").status() == 204
    expect acme.delete("/receipts/{receipt}").status() == 204
    _ = acme.pay_ahead("ADV", "2026-04-01", 50_000)
    expect amounts(acme.use_advance("ADV", id, 50_000), ["tax_to_come"]) == "5000"
    expect acme.unmatched(statement) == "0"
  })
}

// ## Drawn advances and invoices, with mistakes that are then corrected

// Each invoice is for 1,000 and 180 of GST, at 10%. Each advance is for 1,000, and withheld 100.
// It has no GST, so a part that pays some can hold more tax than its invoice is due.
const numbers: List<Text> = ["A", "B", "C", "D"]
const references: List<Text> = ["X", "Y", "Z"]

// Each run takes most of a second.
type Seed = Int where 0 <= it < 60

type Action = use(reference: Text, amount: Int) | credit(amount: Int)
data Step { invoice: Int, action: Action, is_mistake: Bool }

// None of these is refused, and many use up an advance or pay off an invoice.
fn draw_steps(edit rng: Rng) -> List<Step> {
  var unused = List.filled(references.size, 1000), unpaid = List.filled(numbers.size, 1180)
  var steps = List<Step>(), pairs = Set<(Int, Int)>()
  for _ in 0..24 {
    (invoice, advance) = (rng.below(numbers.size), rng.below(references.size))
    is_mistake = rng.below(5) == 0
    amount = min([150, 400, 700, 1180][rng.below(4)], min(unused[advance], unpaid[invoice]))
    if rng.below(10) == 0 {
      steps.push(Step { invoice, action: :credit(1 + rng.below(40)), is_mistake })
    } else if amount > 0 and not pairs.has((invoice, advance)) {
      pairs.add((invoice, advance))
      unused[advance] -= amount
      unpaid[invoice] -= amount
      steps.push(Step { invoice, action: :use(references[advance], amount), is_mistake })
    }
  }

  steps
}

// Returns the invoices' ids. The first is billed at `percent`, and the table then says 10 again.
fn open_books(customer: Customer, percent: Int) -> List<Int> {
  for reference in references { _ = customer.pay_ahead(reference, "2026-04-01", 1000) }
  rate = customer.set_rate(Rate(percent), from: "2026-04-01")
  first = customer.bill(numbers[0], "2026-05-01", 1000)
  expect customer.accountant.delete("/rates/{rate}").status() == 204
  [first] + numbers[1..].map(number => customer.bill(number, "2026-05-01", 1000))
}

// Returns the paths that take the mistakes back.
fn enter(customer: Customer, ids: [Int], steps: [Step]) -> List<Text> {
  var mistakes = List<Text>()
  for at, Step { invoice, action, is_mistake } in steps {
    id = ids[invoice]
    path = match action {
      :use(reference, amount) => {
        reply = customer.use_advance(reference, id, amount)
        expect reply.status() == 201
        "advances/{reply.int_at("advances.{reply.int_at("advances.size") - 1}.id")}"
      }
      :credit(amount) => {
        note = customer.credit(id, "C{at}", "2026-05-01", amount, has_gst: false)
        "credit-notes/{note}"
      }
    }

    if is_mistake { mistakes.push("/invoices/{id}/{path}") }
  }

  mistakes
}

// Whether one of the advances has paid tax to the first invoice, and cash to the second.
fn could_pass_tax(giver: replies.Invoice, taker: replies.Invoice) -> Bool {
  giver.advances.any(
    given => given.withheld > 0
      and taker.advances.any(taken => taken.reference == given.reference and taken.cash > 0)
  )
}

test "no invoice expects tax while another has more of their advances' tax than it's due" (
  seed: Seed,
) {
  set_time_limit(5m)
  with_server(() => {
    var rng = random.new(seed)
    acme = add_customer(open_office())
    percent = each(0, 2, 10)
    ids = open_books(acme, percent)
    _ = enter(acme, ids, draw_steps(edit rng))

    all = ids.map(id => replies.invoice(acme, id))
    var reached = all[..1].filter(first => first.withheld > Rupees(10 * percent))
      + all[1..].filter(other => other.withheld > 100)
    for _ in all {
      reached = all.filter(taker => reached.any(giver => could_pass_tax(giver, taker)))
      expect reached.all(invoice => invoice.tax_to_come == 0)
    }
  })
}

test "once mistakes are corrected, advances are split as if they had never been made" (seed: Seed) {
  set_time_limit(5m)
  with_server(() => {
    var rng = random.new(seed)
    (asha, steps) = (open_office(), draw_steps(edit rng))
    (careful, careless) = (add_customer(asha), add_customer(asha, "DELB54321C"))
    (right, corrected) =
      (open_books(careful, 10), open_books(careless, [0, 2, 10, 20][rng.below(4)]))
    _ = enter(careful, right, steps.filter(step => not step.is_mistake))

    var corrections = enter(careless, corrected, steps) + ["/invoices/{corrected[0]}/refresh-rates"]
    rng.shuffle(edit corrections)
    for path in corrections {
      if path.ends_with("refresh-rates") {
        expect careless.post(path, "").status() == 200
      } else {
        expect careless.delete(path).status() == 204
      }
    }

    expect corrected.map(id => replies.invoice(careless, id))
      == right.map(id => replies.invoice(careful, id))
  })
}
