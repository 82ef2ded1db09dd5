import server/scenarios { move_clock, start }
import ./candidate { Answer }
import ./main { with_server }
import ./testing/account_calls { disable, joined, post_login }
import ./testing/interpreter_calls { answer, put_credential, put_daily_hours }
import ./testing/rules { broken_rule }
import ./testing/scenes { Hearing, hired, open_hearing, open_office }
import ./testing/staff_calls {
  booked, cancel_booking, offered, opened, opened_and_booked, outcome, post_booking, post_contact,
}
import ./testing/times { monday, on_monday_at, tuesday }

with scenarios

test "an auditor sees why each higher tier wasn't used, as things stood at the booking" {
  with_server(() => {
    office = open_office()
    (sam, al) = (office.scheduler, joined(office.admin, "al", :auditor).client)
    people = ["ann", "bo", "cy", "di", "ed", "flo"].map(name => hired(office, name, :certified))
    [ann, bo, cy, di, ed, flo] = people else panic("there are six")
    gus = hired(office, "gus", :registered)
    _ = hired(office, "hal", :registered)

    id = opened(sam)
    _ = post_contact(sam, id, ann.id, :refused)
    _ = put_credential(bo, :certified, "2027-03-01")
    _ = cy.client.put("/me/blocked_dates/2027-03-02", "")
    _ = put_daily_hours(di, "13:00", "17:00")
    expect outcome(sam, opened(sam), ed) == "certified"
    disable(office.admin, flo.id)
    booking_id = booked(sam, id, gus)

    review = al.get("/bookings/{booking_id}")
    passed_over = json.decode<List<Explanation>>(review.json_at("passed_over"))
    expect passed_over.map(entry => "{entry.interpreter_name} {entry.reason.name}").join(", ")
      == "ann refused, bo credential_expired, cy date_blocked, di outside_hours, ed already_booked, flo account_disabled"
    expect review.text_at("passed_over.0.refusal.note") == "by phone"
    expect review.text_at("passed_over.0.refusal.logged_by") == "sam@example.com"
    expect review.text_at("passed_over.1.expires_on") == "2027-03-01"
    expect review.text_at("tier") == "registered"
      and review.text_at("booked_by") == "sam@example.com"

    _ = post_contact(sam, id, ann.id, :accepted)
    _ = put_credential(bo, :certified, "2030-01-01")
    _ = cy.client.delete("/me/blocked_dates/2027-03-02")
    _ = put_credential(gus, :certified, "2030-01-01")
    _ = gus.client.delete("/me/credentials/es/registered")
    expect al.get("/bookings/{booking_id}").body == review.body
    expect broken_rule("update passed_over set tier = 'screened'") == "passed_over_is_final"
    expect broken_rule("delete from passed_over") == "passed_over_is_kept"
  })
}

test "a booking that's in the way of the time still to come is named before an older one" {
  with_server(() => {
    office = open_office()
    sam = office.scheduler
    (ann, bo) = (hired(office, "ann", :certified), hired(office, "bo", :registered))
    (over, ahead) = (
      opened_and_booked(sam, ann, [monday()]),
      opened_and_booked(sam, ann, [monday("14:00", "15:00")]),
    )
    id = opened(sam, [monday("10:00", "16:00")])
    _ = post_contact(sam, id, ann.id, :refused)

    for (clock, named) in [("10:59", over), ("11:00", ahead), ("14:59", ahead), ("15:00", over)] {
      on_monday_at(clock)
      booking_id = booked(sam, id, bo)
      expect sam.get("/bookings/{booking_id}").int_at("passed_over.0.busy_with") == named
      cancel_booking(sam, booking_id)
    }
  })
}

test "a review keeps to its own booking, when a request is booked twice" {
  with_server(() => {
    office = open_office()
    sam = office.scheduler
    (ann, bo, id) = (hired(office, "ann", :certified), hired(office, "bo", :screened), opened(sam))
    refusal_id = post_contact(sam, id, ann.id, :refused).int_at("id")
    first = booked(sam, id, bo)
    cancel_booking(sam, first)
    _ = post_contact(sam, id, ann.id, :refused)
    _ = put_daily_hours(ann, "13:00", "17:00")
    second = booked(sam, id, bo)

    (earlier, later) = (sam.get("/bookings/{first}"), sam.get("/bookings/{second}"))
    expect earlier.int_at("passed_over.size") == 1 and later.int_at("passed_over.size") == 1
    expect earlier.int_at("passed_over.0.refusal.id") == refusal_id
    expect later.text_at("passed_over.0.reason") == "outside_hours"
    expect not later.contains("by phone")
  })
}

test "a review's last day stays as it was when the office's zone is changed" {
  with_server(() => {
    office = open_office()
    (sam, ann) = (office.scheduler, hired(office, "ann", :certified, "2027-03-02"))
    _ = put_daily_hours(ann, "00:00", "24:00")
    booking_id = booked(sam, opened(sam, [tuesday("19:00", "20:00")]), ann)

    start(["TIME_ZONE=UTC"])
    expect sam.get("/bookings/{booking_id}").text_at("request.last_day") == "2027-03-02"
  })
}

test "no word of a review depends on the server's settings, the date or who still has access" {
  set_time_limit(120s)
  with_server(() => {
    office = open_office()
    (sam, al) = (office.scheduler, joined(office.admin, "al", :auditor).client)
    (ann, bo) = (hired(office, "ann", :certified), hired(office, "bo", :screened))
    for person in [ann, bo] { _ = put_daily_hours(person, "00:00", "24:00") }

    // Each is at one end of the office's day, so any other clock moves one of them to another.
    paths = [tuesday("00:00", "00:01"), tuesday("23:58", "23:59")].map(period => {
      id = opened(sam, [period])
      _ = post_contact(sam, id, ann.id, :refused)
      Text("/bookings/{booked(sam, id, bo)}")
    })

    reviews = paths.map(path => al.get(path).body)
    for zone in [
      "Pacific/Kiritimati", "UTC", "America/New_York", "America/Denver", "Pacific/Pago_Pago",
    ] {
      start(["TIME_ZONE={zone}", "ADMIN_EMAIL=another@example.com"])
      move_clock(24h)
      expect paths.map(path => al.get(path).body) == reviews
    }

    for id in [ann.id, bo.id, post_login("sam").text_at("id")] { disable(office.admin, id) }

    expect paths.map(path => al.get(path).body) == reviews
  })
}

test "a review says when its booking was made, and when it or its request was canceled" {
  with_server(() => {
    office = open_office()
    (sam, ann) = (office.scheduler, hired(office, "ann", :certified))
    on_monday_at("08:00")
    id = opened(sam, [monday()])
    booking_id = booked(sam, id, ann)

    on_monday_at("09:00")
    path: Text = each("/bookings/{booking_id}/cancel", "/requests/{id}/cancel")
    expect sam.post(path, "").status() == 204
    review = sam.get("/bookings/{booking_id}")
    expect review.text_at("booked_at").starts_with("2027-03-01T14:00:00.")
    expect review.text_at("canceled_at").starts_with("2027-03-01T15:00:00.")
  })
}

test "a review shows an acceptance in the portal that staff overruled, and no later answer changes it" {
  with_server(() => {
    office = open_office()
    sam = office.scheduler
    (ann, bo, id) = (hired(office, "ann", :certified), hired(office, "bo", :screened), opened(sam))
    _ = offered(sam, id)
    on_monday_at("08:00")
    answer(ann, id, :accepted)
    on_monday_at("09:00")
    calls =
      [Answer.no_answer, :refused, :refused].map(given => post_contact(sam, id, ann.id, given))
    first = booked(sam, id, bo)

    review = sam.get("/bookings/{first}")
    expect review.int_at("passed_over.0.refusal.id") == calls[2].int_at("id")
    expect review.json_at("passed_over.0.own_acceptance")
      == sam.get("/requests/{id}/contacts").json_at("items.1")
    own: Text = "passed_over.0.own_acceptance"
    expect ["method", "answer", "logged_by"].map(field => review.text_at("{own}.{field}"))
      == ["portal", "accepted", "ann@example.com"]
    expect review.text_at("{own}.logged_at").starts_with("2027-03-01T14:00:")

    cancel_booking(sam, first)
    answer(ann, id, :refused)
    _ = post_contact(sam, id, ann.id, :refused)
    second = sam.get("/bookings/{booked(sam, id, bo)}")
    expect second.text_at("passed_over.0.reason") == "refused"
    expect not second.contains("own_acceptance")
    expect sam.get("/bookings/{first}").json_at("passed_over") == review.json_at("passed_over")
  })
}

test "a review cites a refusal by message that has no note, with its place and no acceptance" {
  with_server(() => {
    Hearing { sam, ann, bo, .. } = open_hearing()
    message =
      json.object().put("interpreter_id", ann.id).put("method", "message").put("answer", "refused")
    expect sam.post("/requests/1/contacts", message.finish()).status() == 201
    expect post_booking(sam, 1, bo).status() == 201

    review = sam.get("/bookings/1")
    expect review.text_at("passed_over.0.interpreter_id") == ann.id
    expect review.text_at("passed_over.0.refusal.method") == "message"
    expect review.text_at("passed_over.0.refusal.note") == ""
    expect review.text_at("passed_over.0.refused_place") == "Courtroom 4"
    expect not review.contains("own_acceptance")
  })
}
