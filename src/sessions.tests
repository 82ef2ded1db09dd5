import server/scenarios {
  Checkpoint, Reply, TestClient, anonymous, as_user, becomes_true, checkpoint, last_as_reply,
  move_clock,
}
import ./main { with_server }

with scenarios

pub fn post_login(name: Str, password: Str = "first password") -> Reply {
  body = json.object().put("email", "{name}@example.com").put("password", password).finish()
  anonymous().post("/login", body)
}

pub fn signed_in(name: Str) -> TestClient { as_user(name).with_login(post_login(name)) }

// Waits for a mail to them, and returns the code that it starts with.
pub fn mailed_code(name: Str, since: Checkpoint) -> Text {
  to_them: Text = "MAIL {name}@example.com"
  expect becomes_true(20s, () => not since.outgoing_calls(to_them).is_empty())
  Text(last_as_reply(since.outgoing_calls(to_them)).body.lines()[0])
}

pub fn post_reset(code: Str, password: Str = "first password") -> Reply {
  body = json.object().put("code", code).put("password", password).finish()
  anonymous().post("/password/reset", body)
}

test "the first admin signs in with their password, and with no other" {
  with_server(() => {
    expect post_login("admin").text_at("role") == "admin"
    expect post_login("admin", "another password").status() == 401
    expect post_login("nobody").status() == 401
  })
}

fn is_signed_in(client: TestClient) -> Bool { client.get("/accounts").status() == 200 }

test "signing out ends just that session" {
  with_server(() => {
    (laptop, phone) = (signed_in("admin"), signed_in("admin"))
    expect laptop.post("/logout", "").status() == 204
    expect not is_signed_in(laptop) and is_signed_in(phone)
  })
}

test "a new password ends the other sessions" {
  with_server(() => {
    (laptop, phone) = (signed_in("admin"), signed_in("admin"))
    expect laptop.post("/password", `{"old_password":"a guess","password":"second password"}`)
        .status()
      == 403
    changed =
      laptop.post("/password", `{"old_password":"first password","password":"second password"}`)
    expect is_signed_in(as_user("admin").with_login(changed)) and not is_signed_in(phone)
    expect post_login("admin").status() == 401
    expect post_login("admin", "second password").status() == 200
  })
}

test "a forgotten password is replaced with a mailed code" {
  with_server(() => {
    (phone, since) = (signed_in("admin"), checkpoint())
    expect anonymous().post("/password/forgot", `{"email":"nobody@example.com"}`).status() == 202
    expect anonymous().post("/password/forgot", `{"email":"admin@example.com"}`).status() == 202
    expect post_reset(mailed_code("admin", since), "second password").status() == 204
    expect post_login("admin", "second password").status() == 200 and not is_signed_in(phone)
    expect since.outgoing_calls("MAIL").size == 1
  })
}

test "the code for a forgotten password lasts an hour" {
  with_server(() => {
    (age, reset_status, old_login_status) = each((59m, 204, 401), (61m, 403, 200))
    since = checkpoint()
    expect anonymous().post("/password/forgot", `{"email":"admin@example.com"}`).status() == 202
    code = mailed_code("admin", since)

    move_clock(age)
    expect post_reset(code, "second password").status() == reset_status
    expect post_login("admin").status() == old_login_status
  })
}
