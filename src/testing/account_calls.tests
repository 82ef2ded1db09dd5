// Calls that sign someone in, or manage an account. Someone's address is NAME@example.com.
import json
import server/scenarios {
  Checkpoint, Reply, TestClient, anonymous, as_user, becomes_true, checkpoint, last_as_reply,
}
import ../access { Role }

pub data Person { id: Text, client: TestClient }

pub fn post_login(name: Str, password: Str = "first password") -> Reply {
  body = json.object().put("email", "{name}@example.com").put("password", password).finish()
  anonymous().post("/login", body)
}

pub fn signed_in(name: Str) -> TestClient { as_user(name).with_login(post_login(name)) }

// Waits for a mail to them, and returns the code that it starts with.
pub fn mailed_code(name: Str, since: Checkpoint) -> Text {
  to_them: Text = "MAIL {name}@example.com"
  expect becomes_true(20s, () => not since.outgoing_calls(to_them).is_empty())
  Text(last_as_reply(since.outgoing_calls(to_them)).body.lines()[0])
}

pub fn post_reset(code: Str, password: Str = "first password") -> Reply {
  body = json.object().put("code", code).put("password", password).finish()
  anonymous().post("/password/reset", body)
}

pub fn post_invitation(admin: TestClient, name: Str, role: Role) -> Reply {
  body = json.object().put("email", "{name}@example.com")
  if role == :interpreter {
    admin.post("/interpreters", body.put("name", name).put("phone", "555-0100").finish())
  } else {
    admin.post("/staff", body.put("role", role).finish())
  }
}

// Invites someone, who chooses a password and signs in.
pub fn joined(admin: TestClient, name: Str, role: Role) -> Person {
  since = checkpoint()
  id = post_invitation(admin, name, role).text_at("id")
  expect post_reset(mailed_code(name, since)).status() == 204
  Person { id, client: signed_in(name) }
}

pub fn put_active(admin: TestClient, account_id: Str, is_active: Bool) -> Reply {
  admin.put("/accounts/{account_id}/active", json.object().put("is_active", is_active).finish())
}

pub fn disable(admin: TestClient, account_id: Str) {
  expect put_active(admin, account_id, false).status() == 204
}

pub fn enable(admin: TestClient, account_id: Str) {
  expect put_active(admin, account_id, true).status() == 204
}
