// These tests run the real server beside an empty database, on a simulated network and clock.
import json
import keys { FakeKeys }
import server/db { Schema }
import server/scenarios { TestClient, anonymous, as_user }
import server/test_db

with scenarios

const admin_token: Str = "the admin's token for tests"

// The test database accepts any client, so its password is empty.
with Keys, KeyChecks =
  FakeKeys.with_keys([("DATABASE_URL", "".bytes), ("ADMIN_TOKEN", admin_token.bytes)])

fn with_server(scene: fn()) { test_db.run(main, database.Migrations.steps, scene) }

fn with_token(name: Str, token: Str) -> TestClient {
  as_user(name).with_header("authorization", "Bearer {token}")
}

fn admin() -> TestClient { with_token("admin", admin_token) }

data Person { id: Int, client: TestClient }

fn hire(name: Str, role: Str) -> Person {
  body = json.object().put("name", name).put("role", role).finish()
  id = admin().post("/accounts", body).int_at("id")
  token = admin().post("/accounts/{id}/token", "").text_at("token")
  Person { id, client: with_token(name, token) }
}

// A customer, with the accountant who keeps its books.
data Customer { id: Int, accountant: TestClient }

fn add_customer(
  accountant: TestClient,
  tan: Str = "MUMA12345B",
  manager_id: Int? = none,
) -> Customer {
  var body = json.object().put("name", "Acme {tan}").put("tan", tan)
  if manager_id is some(id) { body = body.put("manager_id", id) }
  Customer { id: accountant.post("/customers", body.finish()).int_at("id"), accountant }
}

// ## Accounts

test "the admin adds each account once" {
  with_server(() => {
    body = `{"name":"asha","role":"accountant"}`
    expect anonymous().post("/accounts", body).status() == 401
    expect admin().post("/accounts", body).text_at("role") == "accountant"
    expect admin().post("/accounts", body).status() == 409
  })
}

test "only the admin hands out tokens, and a replaced or revoked one stops working" {
  with_server(() => {
    (asha, meera) = (hire("asha", "accountant"), hire("meera", "manager"))
    expect admin().get("/accounts").int_at("items.size") == 2
    expect asha.client.get("/accounts").status() == 403
    expect asha.client.post("/accounts/{meera.id}/token", "").status() == 403

    expect admin().post("/accounts/{asha.id}/token", "").status() == 201
    expect asha.client.get("/accounts").status() == 401
    expect admin().delete("/accounts/{meera.id}/token").status() == 204
    expect meera.client.get("/accounts").status() == 401
  })
}

// ## Customers

test "a customer has a well-formed TAN of their own, and a manager who is one" {
  with_server(() => {
    asha = hire("asha", "accountant")
    _ = add_customer(asha.client, "MUMA12345B")
    expect asha.client.post("/customers", `{"name":"Twin","tan":"MUMA12345B"}`).status() == 409
    expect asha.client.post("/customers", `{"name":"Odd","tan":"muma12345b"}`).status() == 400

    other = add_customer(asha.client, "DELB54321C")
    path = "/customers/{other.id}"
    expect asha.client.patch(path, `{"tan":"MUMA12345B"}`).status() == 409
    expect asha.client.patch(path, "\{\"manager_id\":{asha.id}}").status() == 400
    expect asha.client.patch(path, `{"name":"Bharat"}`).text_at("tan") == "DELB54321C"
    expect asha.client.get(path).text_at("name") == "Bharat"
  })
}

test "a manager sees a customer only while it's theirs" {
  with_server(() => {
    asha = hire("asha", "accountant").client
    (meera, mohan) = (hire("meera", "manager"), hire("mohan", "manager"))
    path = "/customers/{add_customer(asha, manager_id: meera.id).id}"
    expect meera.client.get(path).status() == 200 and mohan.client.get(path).status() == 404
    expect mohan.client.get("/customers").int_at("items.size") == 0
    expect admin().get(path).status() == 403

    handover = json.object().put("manager_id", mohan.id).finish()
    expect mohan.client.patch(path, handover).status() == 403
    expect asha.patch(path, handover).status() == 200
    expect meera.client.get(path).status() == 404 and mohan.client.get(path).status() == 200
    expect mohan.client.get("/customers").int_at("items.size") == 1
  })
}

// ## Rates

test "accountants keep the table of rates, with one rate for a section from each day" {
  with_server(() => {
    (asha, chitra) = (hire("asha", "accountant").client, hire("chitra", "controller").client)
    rate = `{"section":"194J","percent":10,"starts_on":"2020-04-01"}`
    expect chitra.post("/rates", rate).status() == 403
    id = asha.post("/rates", rate).int_at("id")
    expect asha.post("/rates", rate).status() == 409
    expect asha.post("/rates", rate.replace(":10", ":101")).status() == 400
    expect asha.post("/rates", rate.replace(`}`, `,"ends_on":"2020-03-31"}`)).status() == 400
    expect asha.post("/rates", rate.replace(`}`, `,"customer_id":9}`)).status() == 400

    expect chitra.get("/rates").json_at("items.0.percent") == "10.0000"
    expect hire("meera", "manager").client.get("/rates").status() == 403
    expect asha.delete("/rates/{id}").status() == 204
    expect chitra.get("/rates").int_at("items.size") == 0
  })
}
