import ./bodies { naming, payment }
import ./harness { add_customer, added, amounts, mixed_invoice, with_customer }

with harness

test "an invoice expects tax on each line at its own rate, and is entered once" {
  with_customer(acme => {
    invoice = acme.post("/invoices", mixed_invoice)
    expect amounts(invoice, ["total", "tax", "tax_to_come"]) == "124200.50 10100 10100"
    expect acme.balance(added(invoice)) == "0 0 0 124200.50"
    expect acme.post("/invoices", mixed_invoice).status() == 409
    expect acme.get("/invoices?number=A&only_open=true").int_at("items.size") == 1
    expect acme.get("/invoices?number=B").int_at("items.size") == 0
  })
}

test "an invoice that can't be priced exactly is refused" {
  with_customer(acme => {
    expect acme.post("/invoices", mixed_invoice.replace("194C", "194X")).text_at("code")
      == "no_rate"
    expect acme.post("/invoices", mixed_invoice.replace("2026", "2019")).text_at("code")
      == "no_rate"
    for bad in ["-1", "0.001", "100000000000"] {
      expect acme.post("/invoices", mixed_invoice.replace("5000.50", bad)).status() == 400
    }

    expect acme.get("/invoices").int_at("items.size") == 0
  })
}

test "a customer's own rate and invoices are theirs alone" {
  with_customer(acme => {
    bharat = add_customer(acme.accountant, "DELB54321C")
    _ = bharat.set_rate(1.5, from: "2026-04-01")

    (ours, theirs) = (acme.bill("A", "2026-05-01"), bharat.bill("A", "2026-05-01"))
    expect amounts(acme.get("/invoices/{ours}"), ["tax"]) == "10000"
    expect amounts(bharat.get("/invoices/{theirs}"), ["tax"]) == "1500"
    expect acme.get("/invoices/{theirs}").status() == 404
  })
}

test "a corrected rate reaches an invoice only when it's refreshed" {
  with_customer(acme => {
    id = acme.bill("A", "2026-04-05")
    acme.pay("R1", "2026-05-10", "A", 98_000)
    _ = added(acme.file(1, `{'tax':20000}`))
    _ = added(
      acme.accountant.post("/rates", `{"section":"194J","percent":20,"starts_on":"2026-04-01"}`)
    )
    expect acme.balance(id) == "98000 10000 0 10000"

    expect acme.post("/invoices/{id}/refresh-rates", "").status() == 200
    expect acme.balance(id) == "98000 20000 0 0" and acme.unsupported().is_empty()
  })
}

test "tax that's withheld on the GST stays open, until the customer has a rate that covers it" {
  with_customer(acme => {
    id = acme.bill("A", "2026-04-05")
    acme.pay("R", "2026-05-05", "A", 106_200, stated: 11_800)
    statement = added(acme.file(1, naming("A", 11_800)))
    expect acme.balance(id) == "106200 10000 0 1800" and acme.unmatched(statement) == "1800"

    _ = acme.set_rate(11.8, from: "2026-04-01")
    expect acme.post("/invoices/{id}/refresh-rates", "").status() == 200
    expect acme.balance(id) == "106200 11800 0 0" and acme.unmatched(statement) == "0"
  })
}

test "each document can be taken back, once nothing rests on it" {
  with_customer(acme => {
    (advance_receipt, id) =
      (acme.pay_ahead("ADV", "2026-04-01", 50_000), acme.bill("A", "2026-04-05"))
    advance = acme.use_advance("ADV", id, 50_000).int_at("advances.0.id")
    note = acme.credit(id, "C1", "2026-06-01", 1000, has_gst: false)
    receipt = added(acme.receive("R1", "2026-05-10", [payment("A", 62_000)]))
    statement = added(acme.file(1, `{'tax':10000}`))
    expect acme.balance(id) == "107000 10000 1000 0"
    expect acme.delete("/invoices/{id}").text_at("code") == "in_use"
    expect acme.delete("/receipts/{advance_receipt}").text_at("code") == "in_use"

    for (path, balance) in [
      ("/receipts/{receipt}", "45000 5000 1000 67000"),
      ("/invoices/{id}/credit-notes/{note}", "45000 5000 0 68000"),
      ("/invoices/{id}/advances/{advance}", "0 0 0 118000"),
    ] {
      expect acme.delete(path).status() == 204 and acme.balance(id) == balance
      expect acme.delete(path).status() == 404
    }

    expect acme.delete("/invoices/{id}").status() == 204
    expect acme.supports(statement) == ["ADV: 5000 oldest_first"]
    expect acme.delete("/receipts/{advance_receipt}").status() == 204
    expect amounts(acme.get("/statements/{statement}"), ["unmatched"]) == "10000"
  })
}
