import server/scenarios { anonymous }
import ./harness { admin, hire }
import ./main { with_server }

with harness

test "the admin adds each account once" {
  with_server(() => {
    body = `{"name":"asha","role":"accountant"}`
    expect anonymous().post("/accounts", body).status() == 401
    expect admin().post("/accounts", body).text_at("role") == "accountant"
    expect admin().post("/accounts", body).status() == 409
  })
}

test "only the admin hands out tokens, and a replaced or revoked one stops working" {
  with_server(() => {
    (asha, meera) = (hire("asha", "accountant"), hire("meera", "manager"))
    expect admin().get("/accounts").int_at("items.size") == 2
    expect asha.client.get("/accounts").status() == 403
    expect asha.client.post("/accounts/{meera.id}/token", "").status() == 403

    expect admin().post("/accounts/{asha.id}/token", "").status() == 201
    expect asha.client.get("/accounts").status() == 401
    expect admin().delete("/accounts/{meera.id}/token").status() == 204
    expect meera.client.get("/accounts").status() == 401
  })
}
