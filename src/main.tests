// These tests run the real server beside an empty database, on a simulated network and clock.
import json
import keys { FakeKeys }
import server/db { Schema }
import server/scenarios { TestClient, anonymous, as_user }
import server/test_db

with scenarios

const admin_token: Str = "the admin's token for tests"

// The test database accepts any client, so its password is empty.
with Keys, KeyChecks =
  FakeKeys.with_keys([("DATABASE_URL", "".bytes), ("ADMIN_TOKEN", admin_token.bytes)])

fn with_server(scene: fn()) { test_db.run(main, database.Migrations.steps, scene) }

fn with_token(name: Str, token: Str) -> TestClient {
  as_user(name).with_header("authorization", "Bearer {token}")
}

fn admin() -> TestClient { with_token("admin", admin_token) }

data Person { id: Int, client: TestClient }

fn hire(name: Str, role: Str) -> Person {
  body = json.object().put("name", name).put("role", role).finish()
  id = admin().post("/accounts", body).int_at("id")
  token = admin().post("/accounts/{id}/token", "").text_at("token")
  Person { id, client: with_token(name, token) }
}

// ## Accounts

test "the admin adds each account once" {
  with_server(() => {
    body = `{"name":"asha","role":"accountant"}`
    expect anonymous().post("/accounts", body).status() == 401
    expect admin().post("/accounts", body).text_at("role") == "accountant"
    expect admin().post("/accounts", body).status() == 409
  })
}

test "only the admin hands out tokens, and a replaced or revoked one stops working" {
  with_server(() => {
    (asha, meera) = (hire("asha", "accountant"), hire("meera", "manager"))
    expect admin().get("/accounts").int_at("items.size") == 2
    expect asha.client.get("/accounts").status() == 403
    expect asha.client.post("/accounts/{meera.id}/token", "").status() == 403

    expect admin().post("/accounts/{asha.id}/token", "").status() == 201
    expect asha.client.get("/accounts").status() == 401
    expect admin().delete("/accounts/{meera.id}/token").status() == 204
    expect meera.client.get("/accounts").status() == 401
  })
}
