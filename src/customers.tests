import ./harness { admin, hire, with_customer }
import ./main { with_server }

with harness

test "a customer has a well-formed TAN of their own, and a manager who is one" {
  with_server(() => {
    asha = hire("asha", "accountant")
    _ = harness.add_customer(asha.client, "MUMA12345B")
    expect asha.client.post("/customers", `{"name":"Twin","tan":"MUMA12345B"}`).status() == 409
    expect asha.client.post("/customers", `{"name":"Odd","tan":"muma12345b"}`).status() == 400

    other = harness.add_customer(asha.client, "DELB54321C")
    path = "/customers/{other.id}"
    expect asha.client.patch(path, `{"tan":"MUMA12345B"}`).status() == 409
    expect asha.client.patch(path, "\{\"manager_id\":{asha.id}}").status() == 400
    expect asha.client.patch(path, `{"name":"Bharat"}`).text_at("tan") == "DELB54321C"
    expect asha.client.get(path).text_at("name") == "Bharat"
  })
}

test "a manager sees a customer only while it's theirs" {
  with_server(() => {
    asha = hire("asha", "accountant").client
    (meera, mohan) = (hire("meera", "manager"), hire("mohan", "manager"))
    path = "/customers/{harness.add_customer(asha, manager_id: meera.id).id}"
    expect meera.client.get(path).status() == 200 and mohan.client.get(path).status() == 404
    expect mohan.client.get("/customers").int_at("items.size") == 0
    expect admin().get(path).status() == 403

    handover = json.object().put("manager_id", mohan.id).finish()
    expect mohan.client.patch(path, handover).status() == 403
    expect asha.patch(path, handover).status() == 200
    expect meera.client.get(path).status() == 404 and mohan.client.get(path).status() == 200
    expect mohan.client.get("/customers").int_at("items.size") == 1
  })
}

test "a customer deducts on booking unless it's set, on adding them or later" {
  with_customer(acme => {
    expect acme.get("").text_at("deducts_on") == "booking"
    acme.deduct_on("payment")
    expect acme.patch(`{'name':'Bharat'}`).text_at("deducts_on") == "payment"
    for bad in ["'monthly'", "null"] { expect acme.patch("\{'deducts_on':{bad}}").status() == 400 }

    new = `{"name":"Chola","tan":"CHEC12345D","deducts_on":"payment"}`
    expect acme.accountant.post("/customers", new.replace("payment", "monthly")).status() == 400
    expect acme.accountant.post("/customers", new).text_at("deducts_on") == "payment"
    expect acme.accountant.get("/customers").text_at("items.1.deducts_on") == "payment"
  })
}
