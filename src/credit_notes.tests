import ./bodies { credit_note, naming, payment }
import ./harness { added, amounts, mixed_invoice, with_customer }

with harness

test "credit notes lower the balance and the tax to come, but never exceed their line" {
  with_customer(acme => {
    id = added(acme.post("/invoices", mixed_invoice))
    path = "/invoices/{id}/credit-notes"
    note = credit_note("C1", "2026-05-05", 60_000, gst: 10_800)
    expect amounts(acme.post(path, note), ["credits", "open", "tax_to_come"])
      == "70800 53400.50 4100"

    expect acme.post(path, note).text_at("code") == "duplicate"
    second = credit_note("C2", "2026-05-05", 60_000, gst: 10_800)
    expect acme.post(path, second).text_at("code") == "over_credited"
    too_much_gst = credit_note("C2", "2026-05-05", 1, gst: 10_800)
    expect acme.post(path, too_much_gst).text_at("code") == "over_credited"
    no_such_line = credit_note("C2", "2026-05-05", 60_000, gst: 10_800, line: 4)
    expect acme.post(path, no_such_line).text_at("code") == "unknown_line"
    expect acme.post("/invoices/99/credit-notes", second).status() == 404

    acme.pay("R1", "2026-05-10", "A", 49_000)
    expect acme.balance(id) == "49000 4100 70800 300.50"
  })
}

test "a customer who takes a credit note before it's issued withheld only the tax on the rest" {
  with_customer(acme => {
    id = acme.bill("A", "2026-04-05")
    acme.pay("R1", "2026-05-05", "A", 97_200)
    taken = acme.credit(id, "C1", "2026-05-20")
    _ = added(acme.file(1, `{'tax':9000}`))
    expect acme.balance(id) == "97200 9000 11800 0" and acme.unsupported().is_empty()

    later = acme.credit(id, "C2", "2026-06-20", 1000)
    expect acme.balance(id) == "97200 9000 12980 -1180"

    for note in [taken, later] {
      expect acme.delete("/invoices/{id}/credit-notes/{note}").status() == 204
    }

    expect acme.balance(id) == "97200 10000 0 10800"
  })
}

test "a customer who ignores a credit note still withheld the whole tax" {
  with_customer(acme => {
    id = acme.bill("A", "2026-04-05")
    if each(false, true) {
      acme.pay("R1", "2026-05-05", "A", 100_000)
      _ = acme.credit(id, "C1", "2026-05-20")
      acme.pay("R2", "2026-06-05", "A", 8000)
    } else {
      _ = acme.credit(id, "C1", "2026-04-20")
      acme.pay("R1", "2026-05-05", "A", 108_000)
    }

    expect acme.balance(id) == "108000 10000 11800 -11800"
    expect acme.unsupported() == ["R1 10000 no_statement"]
  })
}

test "a payment that's a rupee off the credit note rule shows no tax, until it states it" {
  with_customer(acme => {
    id = acme.bill("A", "2026-04-05")
    _ = acme.credit(id, "C1", "2026-04-20")
    receipt = added(acme.receive("R", "2026-05-05", [payment("A", 107_999)]))
    statement = added(acme.file(1, naming("A", 10_000)))
    expect acme.balance(id) == "107999 0 11800 -1799" and acme.unmatched(statement) == "10000"

    expect acme.delete("/receipts/{receipt}").status() == 204
    acme.pay("R", "2026-05-05", "A", 107_999, stated: 10_000)
    expect acme.balance(id) == "107999 10000 11800 -11799"
    expect acme.supports(statement) == ["R for A: 10000 named"]
  })
}

test "an advance's tax counts toward the tax on what a credit note leaves" {
  with_customer(acme => {
    _ = acme.pay_ahead("ADV", "2026-04-01", 40_000)
    id = acme.bill("A", "2026-04-05")
    _ = added(acme.use_advance("ADV", id, 40_000))
    acme.pay("R1", "2026-05-05", "A", 61_200)
    _ = acme.credit(id, "C1", "2026-05-20")

    expect acme.balance(id) == "97200 9000 11800 0"
    expect amounts(acme.get("/invoices/{id}"), ["advances.0.withheld", "payments.0.withheld"])
      == "4000 5000"
  })
}

test "a later credit note leaves the tax alone if the shortfall doesn't fit, or the tax is stated" {
  with_customer(acme => {
    (paid, balance) = each(
      (payment("A", 96_200), "96200 10000 11800 0"),
      (payment("A", 97_000), "97000 10000 11800 -800"),
      (payment("A", 97_200, stated: 10_000), "97200 10000 11800 -1000"),
    )
    id = acme.bill("A", "2026-04-05")
    _ = added(acme.receive("R1", "2026-05-05", [paid]))
    _ = acme.credit(id, "C1", "2026-05-20")
    expect acme.balance(id) == balance
  })
}
