import ./harness { add_customer, added, amounts, hire, open_office, with_customer }
import ./main { with_server }

with harness

test "a deduction is unsupported until a statement reports it, even a later quarter's" {
  with_customer(acme => {
    acme.pay_three()
    expect acme.unsupported()
      == ["R-A 1000 no_statement", "R-B 2000 no_statement", "R-C 4000 no_statement"]
    _ = added(acme.file(1, `{'tax':5000}`))
    expect acme.unsupported() == ["R-B 2000 unreported"]
    _ = added(acme.file(2, `{'tax':1500}`))
    expect acme.unsupported() == ["R-B 500 unreported"]

    expect acme.get("/deductions?year=2026-27").text_at("items.0.status") == "documented"
    expect acme.get("/deductions?year=2025-26").int_at("items.size") == 0
  })
}

test "a manager gets their own customers' unsupported deductions, and nobody else's" {
  with_server(() => {
    (asha, meera) = (open_office(), hire("meera", "manager"))
    (acme, bharat) = (add_customer(asha, manager_id: meera.id), add_customer(asha, "DELB54321C"))
    acme.pay_three()
    _ = acme.pay_ahead("ADV", "2026-07-01", 500)
    _ = added(acme.file(1, `{'tax':5000}`))
    bharat.pay_three()
    expect bharat.unsupported().size == 3

    hers = meera.client.get("/unsupported")
    expect hers.int_at("items.size") == 1 and asha.get("/unsupported").int_at("items.size") == 2
    expect amounts(hers, ["deductions", "unsupported", "unreported"], "items.0.") == "2 2050 2000"
    expect meera.client.get("/customers/{acme.id}/deductions").int_at("items.size") == 4
    expect meera.client.get("/customers/{bharat.id}/deductions").status() == 404
  })
}

test "a deduction is dated by its receipt, or on booking by its invoice if that came first" {
  with_customer(acme => {
    (a, _) = (acme.bill("A", "2026-04-05"), acme.bill("B", "2026-08-05"))
    acme.pay("R-B", "2026-07-01", "B", 108_000)
    _ = acme.pay_ahead("ADV", "2026-07-02", 40_000)
    _ = added(acme.use_advance("ADV", a, 40_000))
    acme.pay("R-A", "2026-07-03", "A", 72_000)
    expect acme.deducted_on() == ["R-B 2026-07-01", "ADV 2026-07-02", "R-A 2026-04-05"]
    expect acme.get("/deductions").int_at("items.2.quarter") == 2

    acme.deduct_on("payment")
    expect acme.deducted_on() == ["R-B 2026-07-01", "ADV 2026-07-02", "R-A 2026-07-03"]
  })
}
