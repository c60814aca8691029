// Enters the same drawn books for two customers, in different orders, and compares the answers.
import random { Rng }
import ./bodies { credit_note, payment }
import ./draws { one_of }
import ./harness { Customer, add_customer, added, open_office, with_customer }
import ./main { with_server }
import ./replies
import ./values { Rupees }

with harness

// A request, which has to follow the ones that it `needs`. In its path or body, # stands for the id
// of the first of those.
data Document { path: Text, body: Text, needs: List<Int> = [] }

// There are few days and amounts, so that there are many ties.
const days: List<Text> = ["2026-06-30", "2026-06-30", "2026-06-30", "2026-07-01", "2027-04-01"]

const quarters: List<(Text, Int, Text)> = [
  ("2026-27", 1, "2026-06-30"),
  ("2026-27", 2, "2026-09-30"),
  ("2027-28", 1, "2027-06-30"),
]

const numbers: List<Text> = ["A", "B", "C", "D", "E"]
const stated_taxes: List<Rupees?> = [none, none, none, 0, 50, 100]

// The invoices come first, so each is at its position in `numbers`.
fn draw_books(edit rng: Rng) -> List<Document> {
  var books = List<Document>()
  for number in numbers {
    line =
      "\{'description':'Fees','section':'194J','amount':{one_of(edit rng, [1000, 1000, 2000])}}"
    body = "\{'number':'{number}','issued_on':'{one_of(edit rng, days)}','lines':[{line}]}"
    books.push(Document { path: "/invoices", body })
  }

  add_credit_and_advances(edit books, edit rng)
  add_receipts(edit books, edit rng)
  add_statements(edit books, edit rng)
  books
}

// Advances are split in the order of their uses and credit notes. So a use keeps its place after
// the credit note and the other use, but the advance's receipt doesn't.
fn add_credit_and_advances(edit books: List<Document>, edit rng: Rng) {
  var previous = books.size
  note = credit_note("C1", one_of(edit rng, days), 500)
  books.push(Document {
    path: "/invoices/#/credit-notes",
    body: note,
    needs: [rng.below(numbers.size)],
  })

  for reference in ["X", "Y"] {
    books.push(Document {
      path: "/receipts",
      body: bodies.advance(reference, one_of(edit rng, days), 1000),
    })

    books.push(Document {
      path: "/invoices/#/advances",
      body: "\{'reference':'{reference}','amount':100}",
      needs: [rng.below(numbers.size), books.size - 1, previous],
    })

    previous = books.size - 1
  }
}

// No invoice is paid more than three times, so none is overpaid.
fn add_receipts(edit books: List<Document>, edit rng: Rng) {
  var times_paid = List.filled(numbers.size, 0)
  for receipt in 0..2 + rng.below(5) {
    paid =
      List.filled_by(numbers.size, at => at).filter(at => times_paid[at] < 3 and rng.below(4) == 0)
    if paid.is_empty() { continue }
    var payments = List<Text>()
    for at in paid {
      times_paid[at] += 1
      stated = one_of(edit rng, stated_taxes)
      payments.push(payment(numbers[at], 250, stated))
    }

    body = bodies.receipt("R{receipt}", one_of(edit rng, days), payments)
    books.push(Document { path: "/receipts", body, needs: paid })
  }
}

fn add_statements(edit books: List<Document>, edit rng: Rng) {
  for (year, quarter, last_day) in quarters {
    for revision in 0..one_of(edit rng, [0, 1, 1, 1, 2]) {
      lines = List.filled_by(1 + rng.below(3), _ => draw_line(edit rng, last_day)).join(",")
      replaces = if revision > 0 { "#" } else { "null" }
      books.push(Document {
        path: "/statements",
        body: "\{'year':'{year}','quarter':{quarter},'replaces':{replaces},'lines':[{lines}]}",
        needs: if revision > 0 { [books.size - 1] } else { [] },
      })
    }
  }
}

fn draw_line(edit rng: Rng, last_day: Str) -> Text {
  tax = one_of(edit rng, [50, 100, 100, 100, 200])
  dated = one_of(edit rng, ["null", "null", "'2026-06-24'", "'{last_day}'"])
  if rng.below(2) == 0 { return "\{'tax':{tax},'dated':{dated}}" }
  (invoices, advances) = (draw_names(edit rng, numbers), draw_names(edit rng, ["X", "Y"]))
  "\{'tax':{tax},'dated':{dated},'invoices':[{invoices}],'advances':[{advances}]}"
}

fn draw_names(edit rng: Rng, names: [Text]) -> Text {
  names.filter(_ => rng.below(5) < 2).map(name => "'{name}'").join(",")
}

// Enters whichever document `choose` picks among those that are ready, and returns each one's id.
fn enter(customer: Customer, books: [Document], choose: fn([Int]) -> Int) -> Map<Int, Int> {
  var ids = Map<Int, Int>()
  while ids.size < books.size {
    at = choose(
      List
        .filled_by(books.size, at => at)
        .filter(at => not ids.has(at) and books[at].needs.all(need => ids.has(need)))
    )
    Document { path, body, needs } = books[at]
    id = if needs.first() is some(need) { "{ids[need]}" } else { "" }
    ids[at] = added(customer.post(path.replace("#", id), body.replace("#", id)))
  }

  ids
}

// One customer's `deducts_on` is set before their books are entered, and the other's afterward.
fn expect_same_answers(books: [Document], deducts_on: Str, choose: fn([Int]) -> Int) {
  asha = open_office()
  (acme, bharat) = (add_customer(asha), add_customer(asha, "DELB54321C"))
  acme.deduct_on(deducts_on)
  (ours, theirs) = (enter(acme, books, ready => ready[0]), enter(bharat, books, choose))
  bharat.deduct_on(deducts_on)
  for at, document in books {
    if document.path == "/invoices" {
      expect replies.invoice(acme, ours[at]) == replies.invoice(bharat, theirs[at])
    } else if document.path == "/statements" {
      expect replies.statement(acme, ours[at]) == replies.statement(bharat, theirs[at])
    }
  }

  expect replies.deductions(acme) == replies.deductions(bharat)
  for year in ["2026-27", "2027-28"] {
    for by in ["receipt", "invoice"] {
      expect replies.totals(acme, year, by) == replies.totals(bharat, year, by)
    }
  }
}

test "books that are entered in another order give the same answers" (
  seed: Int,
  is_backward: Bool,
) {
  set_time_limit(5m)
  with_server(() => {
    var rng = random.new(seed)
    books = draw_books(edit rng)
    deducts_on = one_of(edit rng, ["booking", "payment"])
    expect_same_answers(books, deducts_on, ready => if is_backward {
      ready[ready.size - 1]
    } else {
      one_of(edit rng, ready)
    })
  })
}

// Drawn books seldom show this. The first line waits for A, which leaves 70 of its tax to come.
// With the 50 that was withheld from OLD, that's exactly the second line.
test "unpaid invoices of the same day are waited for in the order of their numbers" {
  with_customer(acme => {
    _ = acme.bill("OLD", "2026-04-05", 500)
    acme.pay("R", "2026-04-05", "OLD", 540)
    var unpaid = [("A", 1000), ("B", 2000)]
    if each(false, true) { unpaid.reverse() }
    for (number, fee) in unpaid { _ = acme.bill(number, "2026-07-05", fee) }

    _ = added(acme.file(2, `{'tax':30}`))
    _ = added(acme.file(3, `{'tax':120}`))
    expect replies.deductions(acme).map(deduction => deduction.documented) == [50]
  })
}
