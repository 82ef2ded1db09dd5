import server/scenarios { Reply, TestClient, anonymous, as_user }
import ./main { with_server }

with scenarios

pub fn post_login(name: Str, password: Str = "first password") -> Reply {
  body = json.object().put("email", "{name}@example.com").put("password", password).finish()
  anonymous().post("/login", body)
}

test "the first admin signs in with their password, and with no other" {
  with_server(() => {
    expect post_login("admin").text_at("role") == "admin"
    expect post_login("admin", "another password").status() == 401
    expect post_login("nobody").status() == 401
  })
}
