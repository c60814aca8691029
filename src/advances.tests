// Sets drawn advances against drawn invoices, with mistakes that are then corrected.
import random { Rng }
import ./harness { Customer, add_customer, added, open_office }
import ./main { with_server }
import ./replies

with harness

// Each invoice is for 1,000 and 180 of GST, at 10%. Each advance is for 1,000, and withheld 100.
// It has no GST, so a part that pays some can hold more tax than its invoice is due.
const numbers: List<Text> = ["A", "B", "C", "D"]
const references: List<Text> = ["X", "Y", "Z"]

// Each run takes most of a second.
type Seed = Int where 0 <= it < 60

type Action = use(reference: Text, amount: Int) | credit(amount: Int)
data Step { invoice: Int, action: Action, is_mistake: Bool }

// None of these is refused, and many use up an advance or pay off an invoice.
fn draw_steps(edit rng: Rng) -> List<Step> {
  var unused = List.filled(references.size, 1000), unpaid = List.filled(numbers.size, 1180)
  var steps = List<Step>(), pairs = Set<(Int, Int)>()
  for _ in 0..24 {
    (invoice, advance) = (rng.below(numbers.size), rng.below(references.size))
    is_mistake = rng.below(5) == 0
    amount = min([150, 400, 700, 1180][rng.below(4)], min(unused[advance], unpaid[invoice]))
    if rng.below(10) == 0 {
      steps.push(Step { invoice, action: :credit(1 + rng.below(40)), is_mistake })
    } else if amount > 0 and not pairs.has((invoice, advance)) {
      pairs.add((invoice, advance))
      unused[advance] -= amount
      unpaid[invoice] -= amount
      steps.push(Step { invoice, action: :use(references[advance], amount), is_mistake })
    }
  }

  steps
}

// Returns the invoices' ids. The first is billed at `percent`, and the table then says 10 again.
fn open_books(customer: Customer, percent: Int) -> List<Int> {
  for reference in references { _ = customer.pay_ahead(reference, "2026-04-01", 1000) }
  terms =
    "'section':'194J','percent':{percent},'starts_on':'2026-04-01','customer_id':{customer.id}"
  rate = added(customer.accountant.post("/rates", "\{{terms}}".replace("'", `"`)))
  first = customer.bill(numbers[0], "2026-05-01", 1000)
  expect customer.accountant.delete("/rates/{rate}").status() == 204
  [first] + numbers[1..].map(number => customer.bill(number, "2026-05-01", 1000))
}

// Returns the paths that take the mistakes back.
fn enter(customer: Customer, ids: [Int], steps: [Step]) -> List<Text> {
  var mistakes = List<Text>()
  for at, Step { invoice, action, is_mistake } in steps {
    (kind, body) = match action {
      :use(reference, amount) => ("advances", "\{'reference':'{reference}','amount':{amount}}")
      :credit(amount) =>
        ("credit-notes", "\{'number':'C{at}','issued_on':'2026-05-01','line':1,'amount':{amount}}")
    }

    path = "/invoices/{ids[invoice]}/{kind}"
    (reply, list) = (customer.post(path, body), kind.replace("-", "_"))
    expect reply.status() == 201
    id = reply.int_at("{list}.{reply.int_at("{list}.size") - 1}.id")
    if is_mistake { mistakes.push("{path}/{id}") }
  }

  mistakes
}

// Whether one of the advances has paid tax to the first invoice, and cash to the second.
fn could_pass_tax(giver: replies.Invoice, taker: replies.Invoice) -> Bool {
  giver.advances.any(
    given => given.withheld > 0
      and taker.advances.any(taken => taken.reference == given.reference and taken.cash > 0)
  )
}

test "no invoice expects tax while another has more of their advances' tax than it's due" (
  seed: Seed,
) {
  set_time_limit(5m)
  with_server(() => {
    var rng = random.new(seed)
    acme = add_customer(open_office())
    percent = each(0, 2, 10)
    ids = open_books(acme, percent)
    _ = enter(acme, ids, draw_steps(edit rng))

    all = ids.map(id => replies.invoice(acme, id))
    var reached = all[..1].filter(first => first.withheld > Rupees(10 * percent))
      + all[1..].filter(other => other.withheld > 100)
    for _ in all {
      reached = all.filter(taker => reached.any(giver => could_pass_tax(giver, taker)))
      expect reached.all(invoice => invoice.tax_to_come == 0)
    }
  })
}

test "once mistakes are corrected, advances are split as if they had never been made" (seed: Seed) {
  set_time_limit(5m)
  with_server(() => {
    var rng = random.new(seed)
    (asha, steps) = (open_office(), draw_steps(edit rng))
    (careful, careless) = (add_customer(asha), add_customer(asha, "DELB54321C"))
    (right, corrected) =
      (open_books(careful, 10), open_books(careless, [0, 2, 10, 20][rng.below(4)]))
    _ = enter(careful, right, steps.filter(step => not step.is_mistake))

    var corrections = enter(careless, corrected, steps) + ["/invoices/{corrected[0]}/refresh-rates"]
    rng.shuffle(edit corrections)
    for path in corrections {
      if path.ends_with("refresh-rates") {
        expect careless.post(path, "").status() == 200
      } else {
        expect careless.delete(path).status() == 204
      }
    }

    expect corrected.map(id => replies.invoice(careless, id))
      == right.map(id => replies.invoice(careful, id))
  })
}
