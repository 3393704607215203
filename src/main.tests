// These tests run the real server beside an empty database, on a simulated network and clock.
import json
import keys { FakeKeys }
import server/db { Schema }
import server/scenarios { Reply, TestClient, anonymous, as_user }
import server/test_db

with scenarios

// The test database accepts any client, so its password is empty.
with Keys, KeyChecks = FakeKeys.with_keys([("DATABASE_URL", "".bytes)])

fn password_of(name: Str) -> Text { "a password for {name}" }

fn with_server(scene: fn()) {
  owner = ["OWNER_NAME=owner", "OWNER_PASSWORD={password_of("owner")}"]
  test_db.run(main, database.Migrations.steps, settings: [owner[0], owner[1]], scene)
}

fn try_log_in(name: Str, password: Str) -> Reply {
  anonymous().post("/login", json.object().put("name", name).put("password", password).finish())
}

fn log_in(name: Str) -> TestClient {
  as_user(name).with_login(try_log_in(name, password_of(name)))
}

// ## Tenants

fn post_tenant(client: TestClient, name: Str, contract_kbps: Int) -> Reply {
  body = json.object().put("name", name).put("contract_kbps", contract_kbps).finish()
  client.post("/tenants", body)
}

test "staff add a tenant, with a name of its own and a contract that's in range" {
  with_server(() => {
    expect try_log_in("owner", "a wrong password").status() == 401
    expect post_tenant(anonymous(), "acme", 500).status() == 401

    staff = log_in("owner")
    added = post_tenant(staff, "acme", 500)
    expect added.status() == 201 and added.int_at("contract_kbps") == 500
    expect post_tenant(staff, "acme", 1).text_at("code") == "name_taken"
    expect post_tenant(staff, "bolt", -1).status() == 400
    expect post_tenant(staff, "bolt", 1_000_000_000_001).status() == 400
  })
}
