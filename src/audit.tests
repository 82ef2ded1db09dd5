import server/scenarios { TestClient, move_clock, start }
import ./answers { answer }
import ./availability { put_daily_hours, put_margin }
import ./bookings { outcome, post_booking }
import ./calendar { Period }
import ./candidate { Answer }
import ./contacts { post_contact }
import ./credentials { put_credential }
import ./database { broken_rule }
import ./main { Hearing, move_clock_to, on_monday_at, open_hearing, open_office, with_server }
import ./offers { offered }
import ./people { Person, joined }
import ./requests { local_period, monday, opened, tuesday }
import ./roster { hired }
import ./sessions { post_login }

with scenarios

test "an auditor sees why each higher tier wasn't used, as things stood at the booking" {
  with_server(() => {
    office = open_office()
    (sam, al) = (office.scheduler, joined(office.admin, "al", :auditor).client)
    people = ["ann", "bo", "cy", "di", "ed", "flo"].map(name => hired(office, name, :certified))
    [ann, bo, cy, di, ed, flo] = people else panic("there are six")
    gus = hired(office, "gus", :registered)
    _ = hired(office, "hal", :registered)

    id = opened(sam)
    _ = post_contact(sam, id, ann.id, :refused)
    _ = put_credential(bo, :certified, "2027-03-01")
    _ = cy.client.put("/me/blocked_dates/2027-03-02", "")
    _ = put_daily_hours(di, "13:00", "17:00")
    expect outcome(sam, opened(sam), ed) == "certified"
    _ = office.admin.put("/accounts/{flo.id}/active", `{"is_active":false}`)
    booking_id = post_booking(sam, id, gus).int_at("id")

    review = al.get("/bookings/{booking_id}")
    passed_over = json.decode<List<Explanation>>(review.json_at("passed_over"))
    expect passed_over.map(entry => "{entry.interpreter_name} {entry.reason.name}").join(", ")
      == "ann refused, bo credential_expired, cy date_blocked, di outside_hours, ed already_booked, flo account_disabled"
    expect review.text_at("passed_over.0.refusal.note") == "by phone"
    expect review.text_at("passed_over.0.refusal.logged_by") == "sam@example.com"
    expect review.text_at("passed_over.1.expires_on") == "2027-03-01"
    expect review.text_at("tier") == "registered"
      and review.text_at("booked_by") == "sam@example.com"

    _ = post_contact(sam, id, ann.id, :accepted)
    _ = put_credential(bo, :certified, "2030-01-01")
    _ = cy.client.delete("/me/blocked_dates/2027-03-02")
    _ = put_credential(gus, :certified, "2030-01-01")
    _ = gus.client.delete("/me/credentials/es/registered")
    expect al.get("/bookings/{booking_id}").body == review.body
    expect broken_rule("update passed_over set tier = 'screened'") == "passed_over_is_final"
    expect broken_rule("delete from passed_over") == "passed_over_is_kept"
  })
}

test "an auditor lists the lower-tier bookings, even canceled ones, and an interpreter lists none" {
  with_server(() => {
    office = open_office()
    (sam, al) = (office.scheduler, joined(office.admin, "al", :auditor).client)
    (ann, bo) = (hired(office, "ann", :certified), hired(office, "bo", :screened))
    (first, second) = (opened(sam), opened(sam))
    _ = post_booking(sam, first, ann)
    booking_id = post_booking(sam, second, bo).int_at("id")
    _ = sam.post("/bookings/{booking_id}/cancel", "")

    expect al.get("/bookings").int_at("items.size") == 2
    expect al.get("/bookings?request_id={first}").text_at("items.0.interpreter_name") == "ann"
    lower = al.get("/bookings?lower_tier=true")
    expect lower.int_at("items.size") == 1 and lower.int_at("items.0.id") == booking_id
    expect lower.text_at("items.0.canceled_by") == "sam@example.com"
    expect bo.client.get("/bookings").status() == 403
    expect bo.client.get("/bookings/{booking_id}").status() == 403
  })
}

// Returns the ids of the bookings that a query lists, from the newest.
pub fn listed(client: TestClient, query: Str) -> List<Int> {
  reply = client.get("/bookings?{query}")
  List.filled_by(reply.int_at("items.size"), at => reply.int_at("items.{at}.id"))
}

pub fn booked(client: TestClient, person: Person, periods: [Period]) -> Int {
  post_booking(client, opened(client, periods), person).int_at("id")
}

pub fn cancel(client: TestClient, booking_id: Int) {
  expect client.post("/bookings/{booking_id}/cancel", "").status() == 204
}

test "an auditor sees which booking kept someone busy, and finds it once that's canceled" {
  with_server(() => {
    office = open_office()
    sam = office.scheduler
    (ann, bo) = (hired(office, "ann", :certified), hired(office, "bo", :registered))
    dummy_request = opened(sam, [monday()])
    dummy = post_booking(sam, dummy_request, ann).int_at("id")
    real = booked(sam, bo, [monday()])

    review = sam.get("/bookings/{real}")
    expect review.text_at("passed_over.0.reason") == "already_booked"
    expect review.int_at("passed_over.0.busy_with") == dummy
    expect listed(sam, "busy_canceled=true") == []

    expect sam.post("/requests/{dummy_request}/cancel", "").status() == 204
    expect sam.get("/bookings/{real}").body == review.body
    expect listed(sam, "busy_canceled=true") == [real]
    cancel(sam, real)
    expect listed(sam, "busy_canceled=true") == [real]
  })
}

test "of several bookings that are in the way, margin included, the one with the lowest id is named" {
  with_server(() => {
    office = open_office()
    sam = office.scheduler
    (ann, bo) = (hired(office, "ann", :certified), hired(office, "bo", :registered))
    _ = put_margin(ann, 30)
    clear = booked(sam, ann, [monday("12:00", "13:00")])
    in_margin = booked(sam, ann, [monday("11:15", "11:30")])
    overlapping = booked(sam, ann, [monday("09:00", "10:15")])
    real = booked(sam, bo, [monday()])
    expect sam.get("/bookings/{real}").int_at("passed_over.0.busy_with") == in_margin

    for id in [clear, overlapping] { cancel(sam, id) }
    expect listed(sam, "busy_canceled=true") == []
    cancel(sam, in_margin)
    expect listed(sam, "busy_canceled=true") == [real]
  })
}

test "a booking that's in the way of the time still to come is named before an older one" {
  with_server(() => {
    office = open_office()
    sam = office.scheduler
    (ann, bo) = (hired(office, "ann", :certified), hired(office, "bo", :registered))
    (over, ahead) = (booked(sam, ann, [monday()]), booked(sam, ann, [monday("14:00", "15:00")]))
    id = opened(sam, [monday("10:00", "16:00")])
    _ = post_contact(sam, id, ann.id, :refused)

    for (clock, named) in [("10:59", over), ("11:00", ahead), ("14:59", ahead), ("15:00", over)] {
      on_monday_at(clock)
      booking_id = post_booking(sam, id, bo).int_at("id")
      expect sam.get("/bookings/{booking_id}").int_at("passed_over.0.busy_with") == named
      cancel(sam, booking_id)
    }
  })
}

test "the list of canceled obstacles has each booking once, pages, and combines with other filters" {
  with_server(() => {
    office = open_office()
    sam = office.scheduler
    certified = [hired(office, "ann", :certified), hired(office, "cy", :certified)]
    bo = hired(office, "bo", :registered)
    dummies = certified.map(person => booked(sam, person, [monday(), tuesday()]))
    (first, second) = (booked(sam, bo, [monday()]), booked(sam, bo, [tuesday()]))
    for id in dummies { cancel(sam, id) }

    expect listed(sam, "busy_canceled=true&lower_tier=true") == [second, first]
    expect listed(sam, "busy_canceled=true&limit=1") == [second]
    next = sam.get("/bookings?busy_canceled=true&limit=1").text_at("next")
    expect listed(sam, "busy_canceled=true&limit=1&after={next}") == [first]
    request_id = sam.get("/bookings/{first}").int_at("request_id")
    expect listed(sam, "busy_canceled=true&request_id={request_id}") == [first]

    _ = bo.client.put("/me/blocked_dates/2027-03-02", "")
    expect listed(sam, "busy_canceled=true&at_risk=true") == [second]
    expect listed(sam, "busy_canceled=false").size == 4
  })
}

fn count_at_risk(client: TestClient) -> Int {
  client.get("/bookings?at_risk=true").int_at("items.size")
}

test "a booking is at risk if its interpreter loses the credential, blocks the day or is disabled" {
  with_server(() => {
    office = open_office()
    (sam, ann) = (office.scheduler, hired(office, "ann", :certified))
    _ = post_booking(sam, opened(sam), ann)
    _ = put_credential(ann, :certified, "2027-03-01")
    expect count_at_risk(sam) == 1
    _ = put_credential(ann, :certified, "2027-03-02")
    _ = ann.client.put("/me/blocked_dates/2027-03-03", "")
    expect count_at_risk(sam) == 0
    _ = ann.client.put("/me/blocked_dates/2027-03-02", "")
    expect count_at_risk(sam) == 1
    _ = ann.client.delete("/me/blocked_dates/2027-03-02")
    _ = office.admin.put("/accounts/{ann.id}/active", `{"is_active":false}`)
    expect count_at_risk(sam) == 1
    move_clock(48h)
    expect count_at_risk(sam) == 0
  })
}

test "only the credential that was booked keeps a booking safe, and only through its last day" {
  with_server(() => {
    office = open_office()
    _ = office.admin.put("/languages/vi", `{"name":"Vietnamese"}`)
    (sam, ann) = (office.scheduler, hired(office, "ann", :registered))
    trial = opened(sam, [tuesday(), local_period("2027-03-04T10:00", "2027-03-04T12:00")])
    booking_id = post_booking(sam, trial, ann).int_at("id")

    // None of these can stand in for it.
    _ = put_credential(ann, :registered, "2030-01-01", "vi")
    _ = put_credential(ann, :screened, "2030-01-01")
    _ = hired(office, "bo", :registered)

    _ = put_credential(ann, :registered, "2027-03-04")
    expect count_at_risk(sam) == 0
    _ = put_credential(ann, :registered, "2027-03-03")
    expect count_at_risk(sam) == 1
    _ = ann.client.delete("/me/credentials/es/registered")
    expect count_at_risk(sam) == 1

    move_clock_to("2027-03-04T11:59:00-06:00")
    expect count_at_risk(sam) == 1
    _ = sam.post("/bookings/{booking_id}/cancel", "")
    expect count_at_risk(sam) == 0
  })
}

test "only its own interpreter's block, on one of its own days, puts a booking at risk" {
  with_server(() => {
    office = open_office()
    sam = office.scheduler
    (ann, bo) = (hired(office, "ann", :certified), hired(office, "bo", :certified))
    trial = opened(sam, [tuesday(), local_period("2027-03-04T10:00", "2027-03-04T12:00")])
    booking_id = post_booking(sam, trial, ann).int_at("id")
    expect outcome(sam, opened(sam), bo) == "certified"

    _ = ann.client.put("/me/blocked_dates/2027-03-03", "")
    _ = bo.client.put("/me/blocked_dates/2027-03-04", "")
    _ = put_daily_hours(ann, "10:00", "12:00")
    expect count_at_risk(sam) == 0
    _ = ann.client.put("/me/blocked_dates/2027-03-04", "")
    expect count_at_risk(sam) == 1
    expect sam.get("/bookings?at_risk=true").int_at("items.0.id") == booking_id
  })
}

test "a booking is at risk while its interpreter has a refusal of it that isn't taken back" {
  with_server(() => {
    office = open_office()
    (sam, ann) = (office.scheduler, hired(office, "ann", :certified))
    (id, other) = (opened(sam, [monday()]), opened(sam, [monday()]))
    expect outcome(sam, id, ann) == "certified" and count_at_risk(sam) == 0
    _ = post_contact(sam, other, ann.id, :refused)
    expect count_at_risk(sam) == 0

    for (given, count) in [(Answer.refused, 1), (:no_answer, 1), (:accepted, 0)] {
      expect post_contact(sam, id, ann.id, given).status() == 201
      expect count_at_risk(sam) == count
      expect sam.get("/requests/{id}").text_at("status") == "booked"
    }
  })
}

test "a booking is at risk while its interpreter's hours don't cover the time that's still to come" {
  with_server(() => {
    office = open_office()
    (sam, ann) = (office.scheduler, hired(office, "ann", :certified))
    _ = booked(sam, ann, [monday("09:00", "12:00"), tuesday("09:00", "12:00")])

    on_monday_at("13:00")
    for (until, count) in [("12:00", 0), ("11:59", 1)] {
      hours = json.object().put("weekday", "tuesday").put("from", "09:00").put("until", until)
      expect ann.client.put("/me/hours", `{"hours":[` + hours.finish() + "]}").status() == 204
      expect count_at_risk(sam) == count
    }

    expect ann.client.put("/me/hours", `{"hours":[]}`).status() == 204
    expect count_at_risk(sam) == 1
  })
}

test "another interpreter's refusal or hours neither put a booking at risk nor save it" {
  with_server(() => {
    office = open_office()
    sam = office.scheduler
    (ann, bo) = (hired(office, "ann", :certified), hired(office, "bo", :certified))
    id = opened(sam)
    (anns, bos) = (post_booking(sam, id, ann).int_at("id"), booked(sam, bo, [tuesday()]))
    _ = post_contact(sam, id, bo.id, :refused)
    _ = put_daily_hours(bo, "13:00", "17:00")
    expect listed(sam, "at_risk=true") == [bos]

    _ = post_contact(sam, id, ann.id, :refused)
    _ = post_contact(sam, id, bo.id, :accepted)
    expect listed(sam, "at_risk=true") == [bos, anns]
    expect listed(sam, "at_risk=true&request_id={id}") == [anns]
    next = sam.get("/bookings?at_risk=true&limit=1").text_at("next")
    expect listed(sam, "at_risk=true&limit=1&after={next}") == [anns]
  })
}

test "every tier below certified is a lower tier" {
  with_server(() => {
    office = open_office()
    (sam, tier) = (office.scheduler, each(Tier.all))
    expect outcome(sam, opened(sam), hired(office, "ann", tier)) == tier.name
    expect sam.get("/bookings?lower_tier=true").int_at("items.size")
      == if tier == :certified { 0 } else { 1 }
  })
}

test "a review keeps to its own booking, when a request is booked twice" {
  with_server(() => {
    office = open_office()
    sam = office.scheduler
    (ann, bo, id) = (hired(office, "ann", :certified), hired(office, "bo", :screened), opened(sam))
    refusal_id = post_contact(sam, id, ann.id, :refused).int_at("id")
    first = post_booking(sam, id, bo).int_at("id")
    _ = sam.post("/bookings/{first}/cancel", "")
    _ = post_contact(sam, id, ann.id, :refused)
    _ = put_daily_hours(ann, "13:00", "17:00")
    second = post_booking(sam, id, bo).int_at("id")

    (earlier, later) = (sam.get("/bookings/{first}"), sam.get("/bookings/{second}"))
    expect earlier.int_at("passed_over.size") == 1 and later.int_at("passed_over.size") == 1
    expect earlier.int_at("passed_over.0.refusal.id") == refusal_id
    expect later.text_at("passed_over.0.reason") == "outside_hours"
    expect not later.contains("by phone")
  })
}

test "a review's last day stays as it was when the office's zone is changed" {
  with_server(() => {
    office = open_office()
    (sam, ann) = (office.scheduler, hired(office, "ann", :certified, "2027-03-02"))
    _ = put_daily_hours(ann, "00:00", "24:00")
    booking_id = post_booking(sam, opened(sam, [tuesday("19:00", "20:00")]), ann).int_at("id")

    start(["TIME_ZONE=UTC"])
    expect sam.get("/bookings/{booking_id}").text_at("request.last_day") == "2027-03-02"
  })
}

test "no word of a review depends on the server's settings, the date or who still has access" {
  set_time_limit(120s)
  with_server(() => {
    office = open_office()
    (sam, al) = (office.scheduler, joined(office.admin, "al", :auditor).client)
    (ann, bo) = (hired(office, "ann", :certified), hired(office, "bo", :screened))
    for person in [ann, bo] { _ = put_daily_hours(person, "00:00", "24:00") }

    // Each is at one end of the office's day, so any other clock moves one of them to another.
    paths = [tuesday("00:00", "00:01"), tuesday("23:58", "23:59")].map(period => {
      id = opened(sam, [period])
      _ = post_contact(sam, id, ann.id, :refused)
      Text("/bookings/{post_booking(sam, id, bo).int_at("id")}")
    })

    reviews = paths.map(path => al.get(path).body)
    for zone in [
      "Pacific/Kiritimati", "UTC", "America/New_York", "America/Denver", "Pacific/Pago_Pago",
    ] {
      start(["TIME_ZONE={zone}", "ADMIN_EMAIL=another@example.com"])
      move_clock(24h)
      expect paths.map(path => al.get(path).body) == reviews
    }

    for id in [ann.id, bo.id, post_login("sam").text_at("id")] {
      expect office.admin.put("/accounts/{id}/active", `{"is_active":false}`).status() == 204
    }

    expect paths.map(path => al.get(path).body) == reviews
  })
}

test "a review says when its booking was made, and when it or its request was canceled" {
  with_server(() => {
    office = open_office()
    (sam, ann) = (office.scheduler, hired(office, "ann", :certified))
    on_monday_at("08:00")
    id = opened(sam, [monday()])
    booking_id = post_booking(sam, id, ann).int_at("id")

    on_monday_at("09:00")
    path: Text = each("/bookings/{booking_id}/cancel", "/requests/{id}/cancel")
    expect sam.post(path, "").status() == 204
    review = sam.get("/bookings/{booking_id}")
    expect review.text_at("booked_at").starts_with("2027-03-01T14:00:00.")
    expect review.text_at("canceled_at").starts_with("2027-03-01T15:00:00.")
  })
}

test "a review shows an acceptance in the portal that staff overruled, and no later answer changes it" {
  with_server(() => {
    office = open_office()
    sam = office.scheduler
    (ann, bo, id) = (hired(office, "ann", :certified), hired(office, "bo", :screened), opened(sam))
    _ = offered(sam, id)
    on_monday_at("08:00")
    answer(ann, id, :accepted)
    on_monday_at("09:00")
    calls =
      [Answer.no_answer, :refused, :refused].map(given => post_contact(sam, id, ann.id, given))
    first = post_booking(sam, id, bo).int_at("id")

    review = sam.get("/bookings/{first}")
    expect review.int_at("passed_over.0.refusal.id") == calls[2].int_at("id")
    expect review.json_at("passed_over.0.own_acceptance")
      == sam.get("/requests/{id}/contacts").json_at("items.1")
    own: Text = "passed_over.0.own_acceptance"
    expect ["method", "answer", "logged_by"].map(field => review.text_at("{own}.{field}"))
      == ["portal", "accepted", "ann@example.com"]
    expect review.text_at("{own}.logged_at").starts_with("2027-03-01T14:00:")

    cancel(sam, first)
    answer(ann, id, :refused)
    _ = post_contact(sam, id, ann.id, :refused)
    second = sam.get("/bookings/{post_booking(sam, id, bo).int_at("id")}")
    expect second.text_at("passed_over.0.reason") == "refused"
    expect not second.contains("own_acceptance")
    expect sam.get("/bookings/{first}").json_at("passed_over") == review.json_at("passed_over")
  })
}

test "a review cites a refusal by message that has no note, with its place and no acceptance" {
  with_server(() => {
    Hearing { sam, ann, bo, .. } = open_hearing()
    message =
      json.object().put("interpreter_id", ann.id).put("method", "message").put("answer", "refused")
    expect sam.post("/requests/1/contacts", message.finish()).status() == 201
    expect post_booking(sam, 1, bo).status() == 201

    review = sam.get("/bookings/1")
    expect review.text_at("passed_over.0.interpreter_id") == ann.id
    expect review.text_at("passed_over.0.refusal.method") == "message"
    expect review.text_at("passed_over.0.refusal.note") == ""
    expect review.text_at("passed_over.0.refused_place") == "Courtroom 4"
    expect not review.contains("own_acceptance")
  })
}
