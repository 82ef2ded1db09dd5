import server/scenarios {
  Checkpoint, Reply, TestClient, anonymous, as_user, becomes_true, last_as_reply,
}
import ./main { with_server }

with scenarios

pub fn post_login(name: Str, password: Str = "first password") -> Reply {
  body = json.object().put("email", "{name}@example.com").put("password", password).finish()
  anonymous().post("/login", body)
}

pub fn signed_in(name: Str) -> TestClient { as_user(name).with_login(post_login(name)) }

// Waits for a mail to them, and returns the code that it starts with.
pub fn mailed_code(name: Str, since: Checkpoint) -> Text {
  to_them: Text = "MAIL {name}@example.com"
  expect becomes_true(20s, () => not since.outgoing_calls(to_them).is_empty())
  Text(last_as_reply(since.outgoing_calls(to_them)).body.lines()[0])
}

pub fn post_reset(code: Str, password: Str = "first password") -> Reply {
  body = json.object().put("code", code).put("password", password).finish()
  anonymous().post("/password/reset", body)
}

test "the first admin signs in with their password, and with no other" {
  with_server(() => {
    expect post_login("admin").text_at("role") == "admin"
    expect post_login("admin", "another password").status() == 401
    expect post_login("nobody").status() == 401
  })
}
