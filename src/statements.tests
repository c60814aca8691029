// Entering and revising statements. The files statements_*.tests show what their lines support.
import tasks
import ./bodies { dated }
import ./harness { added, amounts, with_customer }

with harness

test "a customer has one statement for each quarter" {
  with_customer(acme => {
    id = added(acme.file(1, `{'tax':10000.50},{'tax':2000,'invoices':['A, \'B\'','C']}`))
    statement = acme.get("/statements/{id}")
    expect amounts(statement, ["reported"]) == "12000.50"
    expect statement.text_at("lines.1.invoices.0") == `A, "B"`

    expect acme.file(1, "").status() == 409
    expect acme.file(5, "").status() == 400 and acme.file(2, "", year: "2026").status() == 400
    expect acme.file(2, `{'tax':100000000000},{'tax':1}`).status() == 400
    expect acme.get("/statements").int_at("items.size") == 1
  })
}

test "a line may have a date, up to the end of its statement's quarter" {
  with_customer(acme => {
    (quarter, last_day, next_day) =
      each((1, "2026-06-30", "2026-07-01"), (4, "2027-03-31", "2027-04-01"))
    for bad in [
      dated(1, next_day),
      dated(1, "2026-02-30"),
      "\{'tax':1,'dated':'{next_day}','invoices':['A']}",
    ] {
      expect acme.file(quarter, "\{'tax':1},{bad}").status() == 400
    }

    id = added(acme.file(quarter, "{dated(1, last_day)},{dated(1, "2019-01-01")},\{'tax':1}"))
    statement = acme.get("/statements/{id}")
    expect statement.text_at("lines.0.dated") == last_day
    expect statement.text_at("lines.1.dated") == "2019-01-01"
    expect not statement.json_at("lines.2").contains("dated")
  })
}

// ## Revisions

test "a revision reopens what it no longer supports, and a later one can close it again" {
  with_customer(acme => {
    acme.pay_three()
    original = added(acme.file(1, `{'tax':7000}`))
    expect acme.unsupported().is_empty()

    revised = acme.revise(original, 1, `{'tax':1000},{'tax':3500,'invoices':['C']}`)
    expect acme.unsupported() == ["R-B 2000 unreported", "R-C 500 unreported"]
    expect revised.int_at("revision") == 1 and revised.int_at("reopened.size") == 2
    expect amounts(revised, ["0.amount", "1.amount"], "reopened.") == "2000 500"
    expect acme.get("/statements/{original}").json_at("is_current") == "false"
    expect acme.supports(original).is_empty()

    emptied = added(acme.revise(added(revised), 1, ""))
    expect acme.unsupported().size == 3
    expect acme.revise(emptied, 1, `{'tax':7000}`).int_at("reopened.size") == 0
    expect acme.unsupported().is_empty()
  })
}

test "a revision replaces only its own quarter's current statement" {
  with_customer(acme => {
    (first, second) = (added(acme.file(1, "")), added(acme.file(2, "")))
    expect acme.revise(second, 1, "").status() == 409 and acme.revise(first, 3, "").status() == 409

    statuses = tasks.map_index(2, _ => acme.revise(first, 1, "").status())
    expect statuses.sorted() == [201, 409]
    expect acme.get("/statements").int_at("items.size") == 3
  })
}

test "whatever fails, a revision takes effect entirely or not at all" {
  set_time_limit(5m)
  with_customer(acme => {
    acme.pay_three()
    original = added(acme.file(1, `{'tax':7000}`))
    reply = simulate(() => acme.revise(original, 1, `{'tax':5000}`))

    is_revised = acme.get("/statements").int_at("items.size") == 2
    if reply.end is :status(201) { expect is_revised }
    expect acme.unsupported().join(",") == if is_revised { "R-B 2000 unreported" } else { "" }
  })
}
