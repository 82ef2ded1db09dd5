import server/scenarios { TestClient, anonymous, as_user, checkpoint, move_clock }
import ./main { with_server }
import ./testing/account_calls { mailed_code, post_login, post_reset, signed_in }

with scenarios

test "the first admin signs in with their password, and with no other" {
  with_server(() => {
    expect post_login("admin").text_at("role") == "admin"
    expect post_login("admin", "another password").status() == 401
    expect post_login("nobody").status() == 401
  })
}

fn is_signed_in(client: TestClient) -> Bool { client.get("/accounts").status() == 200 }

test "signing out ends just that session" {
  with_server(() => {
    (laptop, phone) = (signed_in("admin"), signed_in("admin"))
    expect laptop.post("/logout", "").status() == 204
    expect not is_signed_in(laptop) and is_signed_in(phone)
  })
}

test "a new password ends the other sessions" {
  with_server(() => {
    (laptop, phone) = (signed_in("admin"), signed_in("admin"))
    expect laptop.post("/password", `{"old_password":"a guess","password":"second password"}`)
        .status()
      == 403
    changed =
      laptop.post("/password", `{"old_password":"first password","password":"second password"}`)
    expect is_signed_in(as_user("admin").with_login(changed)) and not is_signed_in(phone)
    expect post_login("admin").status() == 401
    expect post_login("admin", "second password").status() == 200
  })
}

test "a forgotten password is replaced with a mailed code" {
  with_server(() => {
    (phone, since) = (signed_in("admin"), checkpoint())
    expect anonymous().post("/password/forgot", `{"email":"nobody@example.com"}`).status() == 202
    expect anonymous().post("/password/forgot", `{"email":"admin@example.com"}`).status() == 202
    expect post_reset(mailed_code("admin", since), "second password").status() == 204
    expect post_login("admin", "second password").status() == 200 and not is_signed_in(phone)
    expect since.outgoing_calls("MAIL").size == 1
  })
}

test "the code for a forgotten password lasts an hour" {
  with_server(() => {
    (age, reset_status, old_login_status) = each((59m, 204, 401), (61m, 403, 200))
    since = checkpoint()
    expect anonymous().post("/password/forgot", `{"email":"admin@example.com"}`).status() == 202
    code = mailed_code("admin", since)

    move_clock(age)
    expect post_reset(code, "second password").status() == reset_status
    expect post_login("admin").status() == old_login_status
  })
}
