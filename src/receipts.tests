import tasks
import ./bodies { payment }
import ./harness { added, amounts, with_customer }

with harness

test "one receipt pays several invoices, and withholding is told from underpayment" {
  with_customer(acme => {
    ids = ["A", "B", "C"].map(number => acme.bill(number, "2026-05-01"))
    receipt = acme.receive("R1", "2027-01-05", [
      payment("A", 108_000),
      payment("B", 105_000),
      payment("C", 108_000, stated: 2000),
    ])

    expect ids.map(id => acme.balance(id))
      == ["108000 10000 0 0", "105000 10000 0 3000", "108000 2000 0 8000"]
    expect receipt.text_at("year") == "2026-27" and receipt.int_at("quarter") == 4
    expect amounts(acme.get("/receipts/{added(receipt)}"), ["withheld"], "payments.2.") == "2000"
    expect acme.get("/receipts?reference=R1").int_at("items.size") == 1
  })
}

test "a payment whose stated tax is null states none" {
  with_customer(acme => {
    id = acme.bill("A", "2026-05-01")
    _ = added(acme.receive("R1", "2026-05-10", [`{'invoice':'A','cash':108000,'stated':null}`]))
    expect acme.balance(id) == "108000 10000 0 0"
  })
}

test "a refused receipt changes nothing" {
  with_customer(acme => {
    id = acme.bill("A", "2026-05-01")
    _ = acme.bill("B", "2026-05-01")
    for (second, status) in [
      (payment("B", 118_001), 409),
      (payment("B", 0), 400),
      (payment("A", 1), 400),
      (payment("Z", 1), 400),
    ] {
      expect acme.receive("R1", "2026-05-10", [payment("A", 5), second]).status() == status
    }

    expect acme.balance(id) == "0 0 0 118000" and acme.get("/receipts").int_at("items.size") == 0
  })
}

test "receipts that arrive together withhold once, and can't overpay" {
  with_customer(acme => {
    id = acme.bill("A", "2026-05-01")
    statuses =
      tasks.map_index(3, i => acme.receive("R{i}", "2026-05-10", [payment("A", 54_000)]).status())
    expect statuses.sorted() == [201, 201, 409]
    expect acme.balance(id) == "108000 10000 0 0"
  })
}

test "a receipt that's sent again after a lost reply counts once" {
  with_customer(acme => {
    id = acme.bill("A", "2026-05-01")
    _ = simulate(only: [:lost_reply], () => acme.receive("R1", "2026-05-10", [
      payment("A", 50_000),
    ]))
    _ = acme.receive("R1", "2026-05-10", [payment("A", 50_000)])
    expect acme.balance(id) == "50000 10000 0 58000"
  })
}
