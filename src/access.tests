import server/access_test { Customer }
import server/scenarios
import server/test_db
import server/two_worlds
import ./calendar { Weekday }
import ./candidate { Answer, Tier }
import ./database
import ./main { with_server, with_server_on }
import ./testing/account_calls { joined, signed_in }
import ./testing/interpreter_calls { post_answer, put_credential, put_daily_hours, put_margin }
import ./testing/scenes { Office, hired, open_office }
import ./testing/staff_calls {
  move_to, offered, opened, post_booking, post_cancel_request, post_contact, post_request,
}
import ./testing/times { local_period }

with scenarios

fn set_up_interpreter(name: Str) -> Customer {
  admin = signed_in("admin")
  _ = admin.put("/languages/es", `{"name":"Spanish"}`)
  office = Office { scheduler: joined(admin, "sam.{name}", :scheduler).client, admin }
  (sam, auditor) = (office.scheduler, joined(admin, "al.{name}", :auditor).client)

  person = hired(office, name, :certified)
  for tier in Tier.all { _ = put_credential(person, tier, "2030-01-01") }
  for weekday in Weekday.all.reversed() {
    hours =
      json.object().put("weekday", weekday).put("from", "09:00").put("until", "17:00").finish()
    _ = person.client.put("/me/hours", `{"hours":[` + hours + "]}")
  }

  _ = put_margin(person, 15)
  for day in ["2027-04-01", "2027-04-02"] { _ = person.client.put("/me/blocked_dates/{day}", "") }

  id = opened(sam, [
    local_period("2027-03-08T09:00", "2027-03-08T10:00"),
    local_period("2027-03-08T11:00", "2027-03-08T12:00"),
  ])
  _ = post_contact(sam, id, person.id, :accepted)
  expect post_booking(sam, id, person).status() == 201
  for ward in 1..=2 { move_to(sam, id, "Ward {ward} of {name}") }
  _ = sam.get(
    "/requests/{id}/moves?after={sam.get("/requests/{id}/moves?limit=1").text_at("next")}"
  )
  _ = person.client.get(
    "/me/bookings?after={person.client.get("/me/bookings?limit=1").text_at("next")}"
  )

  // The request is in a language that nobody else has, so that only they are offered it.
  _ = admin.put("/languages/x-{name}", json.object().put("name", name).finish())
  for tier in Tier.all { _ = put_credential(person, tier, "2030-01-01", "x-{name}") }
  for day in ["2027-03-15", "2027-03-22"] {
    periods = [local_period("{day}T09:00", "{day}T10:00")]
    offer = post_request(sam, periods, "x-{name}").int_at("id")
    expect offered(sam, offer) == [person.id]
    for given in [Answer.refused, :accepted] {
      expect post_answer(person, offer, given, "from {name}").status() == 204
    }
  }

  _ = person.client.get(
    "/me/offers?after={person.client.get("/me/offers?limit=1").text_at("next")}"
  )

  Customer {
    people: [person.client],
    staff: [admin, sam, auditor],
    staff_only: ["/requests/*", "/bookings/*", "/accounts/*", "/staff/*", "/interpreters"],
    never_changes: [
      ([admin, sam, auditor], "select interpreter_id, language, tier, expires_on from credential"),
      ([admin, sam, auditor], "select * from weekly_hours"),
      ([admin, sam, auditor], "select * from blocked_date"),
      ([admin, sam, auditor], "select * from contact where method = 'portal'"),
      (
        [admin, sam, auditor],
        "select id, travel_minutes from interpreter where travel_minutes > 0",
      ),
    ],
    never_sees: [([person.client], "select note from contact where method = 'call'")],
    refused: [
      (auditor, "POST PUT DELETE /requests/*"),
      (auditor, "POST PUT DELETE /bookings/*"),
      (sam, "/accounts/*"),
      (sam, "/staff/*"),
      (sam, "/interpreters"),
      (sam, "PUT /languages/*"),
      (admin, "/me/*"),
    ],
  }
}

// The test tries one customer's ids in each input of the other's, and `?limit=2` would seem to
// have found request 2.
fn with_long_ids(scene: fn()) {
  with_server_on(database.Migrations.steps, ["alter sequence request_id_seq restart 700001"], scene)
}

// This finds each route by itself, including any that's added later.
test "each route keeps interpreters apart, and each role to its own work" {
  set_time_limit(10m)
  access_test.run(
    with_long_ids,
    set_up_interpreter,
    [:shared("/languages/*")],
    read_rows: test_db.rows,
  )
}

// This also finds a leak through a count, an order or a refusal.
test "nothing that one interpreter is sent depends on another's availability or credentials" {
  set_time_limit(10m)
  two_worlds.run(with_server, worlds => {
    office = open_office()
    (ann, bo) = (hired(office, "ann", :registered), hired(office, "bo", :registered))
    id = opened(office.scheduler)
    _ = worlds.secretly(owner: ann.client, outsiders: [bo.client], () => {
      expect put_credential(ann, :certified, "2030-01-01").status() == 204
      expect put_daily_hours(ann, "10:00", "16:00").status() == 204
      expect ann.client.put("/me/blocked_dates/2027-03-03", "").status() == 204
      expect put_margin(ann, 45).status() == 204
      booked = post_booking(office.scheduler, id, ann)
      expect booked.status() == 201
      booked
    })
  })
}

test "nothing that an interpreter is sent shows another's answer or booking, or a note by staff" {
  set_time_limit(10m)
  two_worlds.run(with_server, worlds => {
    office = open_office()
    sam = office.scheduler
    (ann, bo) = (hired(office, "ann", :certified), hired(office, "bo", :certified))
    (open, closed, unasked) = (opened(sam), opened(sam), opened(sam))
    for id in [open, closed] { expect offered(sam, id) == [ann.id, bo.id] }

    _ = worlds.secretly_either(
      owner: ann.client,
      outsiders: [bo.client],
      () => {
        expect post_answer(ann, open, :refused, "at the dentist").status() == 204
        expect post_contact(sam, open, bo.id, :no_answer).status() == 201
        expect post_contact(sam, unasked, bo.id, :refused).status() == 201
        post_booking(sam, closed, ann)
      },
      () => post_cancel_request(sam, closed),
    )

    statuses = [open, closed, unasked].map(id => post_answer(bo, id, :accepted).status())
    expect statuses == [204, 409, 404]
  })
}
