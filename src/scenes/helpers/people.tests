// Lets people in and out. Each one's password is `password_of` their name.
import json
import server/scenarios { Reply, TestClient, anonymous, as_user }
import server/test_db
import /src/main { password_of }
import ./replies { refusal_in }

pub fn try_log_in(name: Str, password: Str) -> Reply {
  anonymous().post("/login", json.object().put("name", name).put("password", password).finish())
}

pub fn log_in(name: Str) -> TestClient {
  as_user(name).with_login(try_log_in(name, password_of(name)))
}

pub fn change_password(client: TestClient, new: Str) -> Reply {
  form = json.object().put("old_password", password_of(client.name)).put("new_password", new)
  client.post("/password", form.finish())
}

pub fn try_join(code: Str, password: Str) -> Reply {
  anonymous().post("/join", json.object().put("code", code).put("password", password).finish())
}

pub fn accept(invitation: Reply) -> TestClient {
  name = invitation.text_at("name")
  expect try_join(invitation.text_at("code"), password_of(name)).status() == 204
  log_in(name)
}

pub fn has_ended(code: Str) -> Bool {
  refusal_in(try_join(code, "a leaver's password")) == "403 bad_code"
}

pub fn account_id(name: Str) -> Text {
  test_db.rows("select id from st_member where name = {name}")[0][0] else panic("an id isn't null")
}

pub fn remove(client: TestClient, name: Str) -> Reply {
  client.delete("/accounts/{account_id(name)}")
}
