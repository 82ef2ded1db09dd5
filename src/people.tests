import server/scenarios { checkpoint, move_clock, start }
import ./main { with_server }
import ./testing/account_calls {
  Person, disable, enable, joined, mailed_code, post_invitation, post_login, post_reset, put_active,
  signed_in,
}

with scenarios

test "an invitation's code works once, and gives the role that the admin chose" {
  with_server(() => {
    (admin, since) = (signed_in("admin"), checkpoint())
    expect post_invitation(admin, "ann", :interpreter).status() == 201
    code = mailed_code("ann", since)
    expect post_login("ann").status() == 401
    expect post_reset(code).status() == 204
    expect post_reset(code, "another password").status() == 403
    expect post_login("ann").text_at("role") == "interpreter"
  })
}

test "inviting someone again changes neither their role nor their password" {
  with_server(() => {
    admin = signed_in("admin")
    id = post_invitation(admin, "ann", :interpreter).text_at("id")
    expect post_invitation(admin, "ann", :interpreter).text_at("id") == id
    expect post_invitation(admin, "ann", :scheduler).status() == 409

    _ = joined(admin, "sam", :scheduler)
    expect post_invitation(admin, "sam", :scheduler).status() == 409
  })
}

test "only an admin invites people" {
  with_server(() => {
    sam = joined(signed_in("admin"), "sam", :scheduler).client
    expect post_invitation(sam, "ann", :interpreter).status() == 403
    expect post_invitation(sam, "al", :auditor).status() == 403
  })
}

test "a disabled account is signed out, and stays out until it's enabled" {
  with_server(() => {
    admin = signed_in("admin")
    ann = joined(admin, "ann", :interpreter)
    disable(admin, ann.id)
    expect ann.client.post("/logout", "").status() == 401 and post_login("ann").status() == 403
    expect admin.get("/accounts").json_at("items.1.is_active") == "false"

    enable(admin, ann.id)
    expect post_login("ann").status() == 200
  })
}

test "staff can change roles, but nobody crosses between staff and interpreters" {
  with_server(() => {
    admin = signed_in("admin")
    (ann, al) = (joined(admin, "ann", :interpreter), joined(admin, "al", :auditor))
    expect admin.put("/staff/{al.id}/role", `{"role":"scheduler"}`).status() == 204
    expect post_login("al").text_at("role") == "scheduler"
    expect admin.put("/staff/{al.id}/role", `{"role":"interpreter"}`).status() == 400
    expect admin.put("/staff/{ann.id}/role", `{"role":"scheduler"}`).status() == 404
  })
}

test "only the first admin disables or demotes another admin, which takes effect at once" {
  with_server(() => {
    first = Person { id: post_login("admin").text_at("id"), client: signed_in("admin") }
    (al, bo) = (joined(first.client, "al", :admin), joined(first.client, "bo", :admin))
    for other in [first, bo] {
      expect put_active(al.client, other.id, false).status() == 403
      expect al.client.put("/staff/{other.id}/role", `{"role":"auditor"}`).status() == 403
    }

    expect first.client.put("/staff/{al.id}/role", `{"role":"auditor"}`).status() == 204
    expect al.client.get("/accounts").status() == 403
    disable(first.client, bo.id)
    expect bo.client.get("/accounts").status() == 401
  })
}

fn logged_in(name: Str) -> Person {
  Person { id: post_login(name).text_at("id"), client: signed_in(name) }
}

test "a new first admin can disable the old one, even after a start with the old address" {
  with_server(() => {
    former = logged_in("admin")
    start(["ADMIN_EMAIL=new@example.com"])
    start(["ADMIN_EMAIL=admin@example.com"])
    first = logged_in("new")

    expect put_active(former.client, first.id, false).status() == 403
    disable(first.client, former.id)
    expect former.client.get("/accounts").status() == 401 and post_login("admin").status() == 403
  })
}

type Address = admin | al | sam | bo | cy
type Starts = List<Address> where 2 <= it.size <= 4

// Giving an admin the role that they have changes nothing, but needs a higher one.
fn outranks(person: Person, other: Person) -> Bool {
  status = person.client.put("/staff/{other.id}/role", `{"role":"admin"}`).status()
  expect status is 204 | 403
  status == 204
}

test "just the last first admin to be added outranks the others, after any starts" (
  starts: Starts,
) {
  set_time_limit(120s)
  with_server(() => {
    // The first three addresses have accounts, so a start with one of those adds nobody.
    var admins = Map.of_pairs([(Address.admin, logged_in("admin"))]), first = Address.admin
    admins[:al] = joined(signed_in("admin"), "al", :admin)
    sam = joined(signed_in("admin"), "sam", :scheduler)

    for address in starts {
      start(["ADMIN_EMAIL={address.name}@example.com"])
      if address != :sam and not admins.has(address) {
        admins[address] = logged_in(address.name)
        first = address
      }

      expect sam.client.get("/accounts").status() == 403
      for name, person in admins {
        expect person.client.get("/accounts").status() == 200
        for other_name, other in admins {
          expect outranks(person, other) == (name == first and other_name != first)
        }
      }
    }
  })
}

test "an invitation can correct a name only until it's accepted, and its code lasts a week" {
  with_server(() => {
    (admin, since) = (signed_in("admin"), checkpoint())
    _ = post_invitation(admin, "bo", :interpreter)
    _ = admin.post("/interpreters", `{"email":"ann@example.com","name":"Nan"}`)
    _ = mailed_code("ann", since)
    again = checkpoint()
    expect post_invitation(admin, "ann", :interpreter).status() == 201
    (ann_code, bo_code) = (mailed_code("ann", again), mailed_code("bo", since))

    move_clock(24h * 7 - 10m)
    expect post_reset(ann_code).status() == 204
    move_clock(20m)
    expect post_reset(bo_code).status() == 403

    expect signed_in("admin")
        .post("/interpreters", `{"email":"ann@example.com","name":"Nan"}`)
        .status()
      == 409
    expect signed_in("ann").get("/me").text_at("name") == "ann"
  })
}

test "inviting an interpreter again replaces their name, and erases a phone number that's left out" {
  with_server(() => {
    (admin, since) = (signed_in("admin"), checkpoint())
    first = admin.post("/interpreters", `{"email":"cy@example.com","name":"Sy","phone":"555-0100"}`)
    _ = mailed_code("cy", since)
    again = checkpoint()
    second = admin.post("/interpreters", `{"email":"cy@example.com","name":"Cy"}`)
    expect first.status() == 201 and second.status() == 201
    expect second.text_at("id") == first.text_at("id")

    expect post_reset(mailed_code("cy", again)).status() == 204
    profile = signed_in("cy").get("/me")
    expect profile.text_at("name") == "Cy" and profile.text_at("phone") == ""
  })
}

test "an admin's invitation stands once they're disabled, even one to be an admin" {
  with_server(() => {
    first = signed_in("admin")
    (di, since) = (joined(first, "di", :admin), checkpoint())
    expect post_invitation(di.client, "ed", :admin).status() == 201
    code = mailed_code("ed", since)
    disable(first, di.id)

    expect post_reset(code).status() == 204
    expect post_login("ed").text_at("role") == "admin"
  })
}
