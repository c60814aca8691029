// The database's own rules, which stop a bug from being saved.
import sql
import ./bodies { naming }
import ./harness { added, execute, with_customer }

with harness

fn is_refused(statement: sql.Statement) -> Bool {
  execute(statement) catch _ { return true }
  false
}

test "the database refuses a write that would break a rule" {
  with_customer(acme => {
    _ = acme.pay_ahead("ADV", "2026-04-01", 50_000)
    _ = added(acme.use_advance("ADV", acme.bill("A", "2026-04-05"), 50_000))
    _ = added(acme.file(1, `{'tax':5000,'advances':['ADV']}`))

    expect not is_refused("update statement_line set tax = tax + 1")
    expect is_refused("update invoice set open = open - 1")
    expect is_refused("update invoice set open = open - 1, cash = cash + 1")
    expect is_refused("update invoice set open = open - 1, withheld = withheld + 1")
    expect is_refused("update invoice set open = open - 1, credits = credits + 1")
    expect is_refused("update invoice set open = open + 1, total = total + 1")
    expect is_refused("update payment set cash = cash - 1")
    expect is_refused("update support set amount = amount + 1")
    expect is_refused("update statement_line set tax = 4999")
    expect is_refused("update statement set is_current = false")
  })
}

test "the database refuses to support an invoice's part of an advance twice" {
  with_customer(acme => {
    acme.share_advance()
    _ = added(acme.file(1, naming("B", 7000)))
    expect not is_refused("update support set amount = amount - 1")
    expect is_refused("update support set amount = amount + 2")
  })
}
