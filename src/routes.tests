// Tries every route at once: who may call it, what it gives away, and what it does with odd
// requests.
import sim
import server/access_test
import server/request_search
import server/scenarios { Reply }
import server/two_worlds
import ./bodies { dated }
import ./access
import ./harness { Customer, Person, add_customer, added, admin, execute, hire, open_office }
import ./main { with_server }

with harness

// ## Every route

fn Customer.fill_books(self, name: Str) {
  _ = @pay_ahead("ADV-{name}", "2026-04-01", 50_000)
  id = @bill("INV-{name}", "2026-04-05")
  _ = @bill("SPARE-{name}", "2026-04-05")
  _ = added(@use_advance("ADV-{name}", id, 20_000))
  _ = @credit(id, "CN-{name}", "2026-06-01", 1000, has_gst: false)
  @pay("REC-{name}", "2026-05-10", "INV-{name}", 50_000)
  line = "\{'tax':500,'invoices':['INV-{name}']},{dated(500, "2026-04-05")}"
  _ = added(@revise(added(@file(1, line)), 1, line))
}

// What's kept apart is each account manager's customers.
fn set_up_manager(name: Str) -> access_test.Customer {
  manager = hire(name, "manager")
  accountant = hire("accountant of {name}", "accountant").client

  // A request that only works once is only tried as those who were hired before it.
  controller = hire("controller of {name}", "controller").client
  customer = add_customer(accountant, "MUMA{manager.id.zero_pad(5)}B", manager.id)
  _ = customer.set_rate(10, from: "2020-04-01")
  customer.fill_books(name)

  access_test.Customer {
    people: [manager.client],
    staff: [accountant, controller],
    staff_only: ["/rates/*", "/years/*", "POST PATCH DELETE /customers/*"],
    refused: [(controller, "POST PATCH DELETE /*")],
  }
}

test "each route keeps managers apart, and only accountants write" {
  set_time_limit(5m)
  access_test.run(with_server, set_up_manager, [:untested("/accounts/*")])
}

test "nobody but an accountant adds a customer or a statement" {
  with_server(() => {
    (asha, meera) = (open_office(), hire("meera", "manager"))
    acme = add_customer(asha, manager_id: meera.id)
    customer = `{"name":"Bharat","tan":"DELB54321C"}`
    for other in [hire("chitra", "controller").client, meera.client, admin()] {
      expect other.post("/customers", customer).status() == 403
      expect Customer { id: acme.id, accountant: other }.file(1, "").status() == 403
    }

    // Each of these only works once, so none of the others was saved.
    expect asha.post("/customers", customer).status() == 201 and acme.file(1, "").status() == 201
  })
}

// The access test has no admin, so it leaves these routes out.
test "no role can use a route for accounts" {
  with_server(() => {
    for role in access.Role.all {
      Person { id, client } = hire(role.name, role.name)
      expect client.post("/accounts", `{"name":"twin","role":"accountant"}`).status() == 403
      expect client.get("/accounts").status() == 403
      expect client.post("/accounts/{id}/token", "").status() == 403
      expect client.delete("/accounts/{id}/token").status() == 403
      expect client.get("/customers").status() == 200
    }
  })
}

fn set_up_accountant(name: Str) -> access_test.Customer {
  access_test.Customer { people: set_up_manager(name).staff }
}

// A seed can take minutes, however few requests it's given.
type FewSeeds = sim.Seed where it < 4

test "no request breaks a rule or gets a 500" (seed: FewSeeds) {
  set_time_limit(20m)
  only_for_admin = ["POST /accounts", "POST /accounts/:id/token", "DELETE /accounts/:id/token"]
  request_search.run(with_server, seed, set_up_accountant, except: only_for_admin, requests: 400)
}

// ## Another manager's books

// Both customers use the same numbers and references, and each has an invoice that only the other's
// statement names. So a query that strayed into the wrong books would find something.
fn Customer.fill_own_books(self) {
  _ = @pay_ahead("ADV", "2026-04-01", 50_000)
  _ = added(@use_advance("ADV", @bill("A", "2026-04-05"), 20_000))
  _ = @bill("HERS", "2026-04-05")
  @pay("R", "2026-07-10", "HERS", 108_000)
  _ = added(@file(1, `{'tax':300},{'tax':500,'invoices':['HIS']}`))
}

fn Customer.fill_secret_books(self) -> Reply {
  _ = @set_rate(20, from: "2026-04-01")
  _ = @pay_ahead("ADV", "2026-04-01", 50_000)
  (id, _) = (@bill("HIS", "2026-04-05"), @bill("A", "2026-04-05"))
  _ = added(@use_advance("ADV", id, 20_000))
  _ = @credit(id, "C", "2026-04-05", 1000, has_gst: false)
  @pay("R", "2026-07-10", "HIS", 50_000)
  _ = added(@file(1, `{'tax':300}`))
  @file(2, `{'tax':500,'invoices':['HERS'],'advances':['ADV']}`)
}

// All customers' documents take their ids from the same counters, so the gaps in a manager's show
// how many the others have (see NOTES.md). This hides that, and nothing else.
fn skip_some_ids() {
  execute("""
    select setval(name || '_id_seq', 100)
    from unnest(array['invoice', 'receipt', 'payment', 'credit_note', 'statement']) name
    """)
}

test "but for gaps in ids, a manager's replies don't depend on other managers' customers' books" {
  set_time_limit(5m)
  two_worlds.run(with_server, worlds => {
    (asha, meera, mohan) = (open_office(), hire("meera", "manager"), hire("mohan", "manager"))
    (hers, his) =
      (add_customer(asha, "MUMA12345B", meera.id), add_customer(asha, "DELB54321C", mohan.id))

    // Some of her documents are entered before his, and some after.
    hers.fill_own_books()
    _ = worlds.secretly(
      owner: mohan.client,
      outsiders: [meera.client],
      () => his.fill_secret_books(),
    )
    skip_some_ids()
    id = hers.bill("NEXT", "2026-04-05")
    _ = hers.credit(id, "C", "2026-04-05", 2000, has_gst: false)
    hers.pay("R-NEXT", "2026-07-10", "A", 50_000)
  })
}
