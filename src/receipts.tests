import tasks
import ./harness { added, amounts, with_customer }

with harness

test "one receipt pays several invoices, and withholding is told from underpayment" {
  with_customer(acme => {
    ids = ["A", "B", "C"].map(number => acme.bill(number, "2026-05-01"))
    receipt = acme.post(
      "/receipts",
      """
        \{'reference':'R1','received_on':'2027-01-05','payments':[
          \{'invoice':'A','cash':108000},
          \{'invoice':'B','cash':105000},
          \{'invoice':'C','cash':108000,'stated':2000}]}
        """,
    )

    expect ids.map(id => acme.balance(id))
      == ["108000 10000 0 0", "105000 10000 0 3000", "108000 2000 0 8000"]
    expect receipt.text_at("year") == "2026-27" and receipt.int_at("quarter") == 4
    expect amounts(acme.get("/receipts/{added(receipt)}"), ["withheld"], "payments.2.") == "2000"
    expect acme.get("/receipts?reference=R1").int_at("items.size") == 1
  })
}

test "a refused receipt changes nothing" {
  with_customer(acme => {
    id = acme.bill("A", "2026-05-01")
    _ = acme.bill("B", "2026-05-01")
    for (second, status) in [
      ("'invoice':'B','cash':118001", 409),
      ("'invoice':'B','cash':0", 400),
      ("'invoice':'A','cash':1", 400),
      ("'invoice':'Z','cash':1", 400),
    ] {
      payments = "[\{'invoice':'A','cash':5},\{{second}}]"
      body = "\{'reference':'R1','received_on':'2026-05-10','payments':{payments}}"
      expect acme.post("/receipts", body).status() == status
    }

    expect acme.balance(id) == "0 0 0 118000" and acme.get("/receipts").int_at("items.size") == 0
  })
}

test "receipts that arrive together withhold once, and can't overpay" {
  with_customer(acme => {
    id = acme.bill("A", "2026-05-01")
    statuses = tasks.map_index(3, i => acme.try_to_pay("R{i}", "2026-05-10", "A", 54_000).status())
    expect statuses.sorted() == [201, 201, 409]
    expect acme.balance(id) == "108000 10000 0 0"
  })
}

test "a receipt that's sent again after a lost reply counts once" {
  with_customer(acme => {
    id = acme.bill("A", "2026-05-01")
    _ = simulate(only: [:lost_reply], () => acme.try_to_pay("R1", "2026-05-10", "A", 50_000))
    _ = acme.try_to_pay("R1", "2026-05-10", "A", 50_000)
    expect acme.balance(id) == "50000 10000 0 58000"
  })
}
