import server/scenarios { TestClient, move_clock }
import ./candidate { Answer }
import ./main { with_server }
import ./testing/account_calls { disable, joined }
import ./testing/interpreter_calls { put_credential, put_daily_hours, put_margin }
import ./testing/scenes { hired, open_office }
import ./testing/staff_calls {
  booked, cancel_booking, cancel_request, listed_bookings, opened, opened_and_booked, outcome,
  post_booking, post_contact,
}
import ./testing/times { local_period, monday, move_clock_to, on_monday_at, tuesday }

with scenarios

test "an auditor lists the lower-tier bookings, even canceled ones, and an interpreter lists none" {
  with_server(() => {
    office = open_office()
    (sam, al) = (office.scheduler, joined(office.admin, "al", :auditor).client)
    (ann, bo) = (hired(office, "ann", :certified), hired(office, "bo", :screened))
    (first, second) = (opened(sam), opened(sam))
    _ = post_booking(sam, first, ann)
    booking_id = booked(sam, second, bo)
    cancel_booking(sam, booking_id)

    expect al.get("/bookings").int_at("items.size") == 2
    expect al.get("/bookings?request_id={first}").text_at("items.0.interpreter_name") == "ann"
    lower = al.get("/bookings?lower_tier=true")
    expect lower.int_at("items.size") == 1 and lower.int_at("items.0.id") == booking_id
    expect lower.text_at("items.0.canceled_by") == "sam@example.com"
    expect bo.client.get("/bookings").status() == 403
    expect bo.client.get("/bookings/{booking_id}").status() == 403
  })
}

test "an auditor sees which booking kept someone busy, and finds it once that's canceled" {
  with_server(() => {
    office = open_office()
    sam = office.scheduler
    (ann, bo) = (hired(office, "ann", :certified), hired(office, "bo", :registered))
    dummy_request = opened(sam, [monday()])
    dummy = booked(sam, dummy_request, ann)
    real = opened_and_booked(sam, bo, [monday()])

    review = sam.get("/bookings/{real}")
    expect review.text_at("passed_over.0.reason") == "already_booked"
    expect review.int_at("passed_over.0.busy_with") == dummy
    expect listed_bookings(sam, "busy_canceled=true") == []

    cancel_request(sam, dummy_request)
    expect sam.get("/bookings/{real}").body == review.body
    expect listed_bookings(sam, "busy_canceled=true") == [real]
    cancel_booking(sam, real)
    expect listed_bookings(sam, "busy_canceled=true") == [real]
  })
}

test "of several bookings that are in the way, margin included, the one with the lowest id is named" {
  with_server(() => {
    office = open_office()
    sam = office.scheduler
    (ann, bo) = (hired(office, "ann", :certified), hired(office, "bo", :registered))
    _ = put_margin(ann, 30)
    clear = opened_and_booked(sam, ann, [monday("12:00", "13:00")])
    in_margin = opened_and_booked(sam, ann, [monday("11:15", "11:30")])
    overlapping = opened_and_booked(sam, ann, [monday("09:00", "10:15")])
    real = opened_and_booked(sam, bo, [monday()])
    expect sam.get("/bookings/{real}").int_at("passed_over.0.busy_with") == in_margin

    for id in [clear, overlapping] { cancel_booking(sam, id) }
    expect listed_bookings(sam, "busy_canceled=true") == []
    cancel_booking(sam, in_margin)
    expect listed_bookings(sam, "busy_canceled=true") == [real]
  })
}

test "the list of canceled obstacles has each booking once, pages, and combines with other filters" {
  with_server(() => {
    office = open_office()
    sam = office.scheduler
    certified = [hired(office, "ann", :certified), hired(office, "cy", :certified)]
    bo = hired(office, "bo", :registered)
    dummies = certified.map(person => opened_and_booked(sam, person, [monday(), tuesday()]))
    (first, second) =
      (opened_and_booked(sam, bo, [monday()]), opened_and_booked(sam, bo, [tuesday()]))
    for id in dummies { cancel_booking(sam, id) }

    expect listed_bookings(sam, "busy_canceled=true&lower_tier=true") == [second, first]
    expect listed_bookings(sam, "busy_canceled=true&limit=1") == [second]
    next = sam.get("/bookings?busy_canceled=true&limit=1").text_at("next")
    expect listed_bookings(sam, "busy_canceled=true&limit=1&after={next}") == [first]
    request_id = sam.get("/bookings/{first}").int_at("request_id")
    expect listed_bookings(sam, "busy_canceled=true&request_id={request_id}") == [first]

    _ = bo.client.put("/me/blocked_dates/2027-03-02", "")
    expect listed_bookings(sam, "busy_canceled=true&at_risk=true") == [second]
    expect listed_bookings(sam, "busy_canceled=false").size == 4
  })
}

fn count_at_risk(client: TestClient) -> Int {
  client.get("/bookings?at_risk=true").int_at("items.size")
}

test "a booking is at risk if its interpreter loses the credential, blocks the day or is disabled" {
  with_server(() => {
    office = open_office()
    (sam, ann) = (office.scheduler, hired(office, "ann", :certified))
    _ = post_booking(sam, opened(sam), ann)
    _ = put_credential(ann, :certified, "2027-03-01")
    expect count_at_risk(sam) == 1
    _ = put_credential(ann, :certified, "2027-03-02")
    _ = ann.client.put("/me/blocked_dates/2027-03-03", "")
    expect count_at_risk(sam) == 0
    _ = ann.client.put("/me/blocked_dates/2027-03-02", "")
    expect count_at_risk(sam) == 1
    _ = ann.client.delete("/me/blocked_dates/2027-03-02")
    disable(office.admin, ann.id)
    expect count_at_risk(sam) == 1
    move_clock(48h)
    expect count_at_risk(sam) == 0
  })
}

test "only the credential that was booked keeps a booking safe, and only through its last day" {
  with_server(() => {
    office = open_office()
    _ = office.admin.put("/languages/vi", `{"name":"Vietnamese"}`)
    (sam, ann) = (office.scheduler, hired(office, "ann", :registered))
    trial = opened(sam, [tuesday(), local_period("2027-03-04T10:00", "2027-03-04T12:00")])
    booking_id = booked(sam, trial, ann)

    // None of these can stand in for it.
    _ = put_credential(ann, :registered, "2030-01-01", "vi")
    _ = put_credential(ann, :screened, "2030-01-01")
    _ = hired(office, "bo", :registered)

    _ = put_credential(ann, :registered, "2027-03-04")
    expect count_at_risk(sam) == 0
    _ = put_credential(ann, :registered, "2027-03-03")
    expect count_at_risk(sam) == 1
    _ = ann.client.delete("/me/credentials/es/registered")
    expect count_at_risk(sam) == 1

    move_clock_to("2027-03-04T11:59:00-06:00")
    expect count_at_risk(sam) == 1
    cancel_booking(sam, booking_id)
    expect count_at_risk(sam) == 0
  })
}

test "only its own interpreter's block, on one of its own days, puts a booking at risk" {
  with_server(() => {
    office = open_office()
    sam = office.scheduler
    (ann, bo) = (hired(office, "ann", :certified), hired(office, "bo", :certified))
    trial = opened(sam, [tuesday(), local_period("2027-03-04T10:00", "2027-03-04T12:00")])
    booking_id = booked(sam, trial, ann)
    expect outcome(sam, opened(sam), bo) == "certified"

    _ = ann.client.put("/me/blocked_dates/2027-03-03", "")
    _ = bo.client.put("/me/blocked_dates/2027-03-04", "")
    _ = put_daily_hours(ann, "10:00", "12:00")
    expect count_at_risk(sam) == 0
    _ = ann.client.put("/me/blocked_dates/2027-03-04", "")
    expect count_at_risk(sam) == 1
    expect sam.get("/bookings?at_risk=true").int_at("items.0.id") == booking_id
  })
}

test "a booking is at risk while its interpreter has a refusal of it that isn't taken back" {
  with_server(() => {
    office = open_office()
    (sam, ann) = (office.scheduler, hired(office, "ann", :certified))
    (id, other) = (opened(sam, [monday()]), opened(sam, [monday()]))
    expect outcome(sam, id, ann) == "certified" and count_at_risk(sam) == 0
    _ = post_contact(sam, other, ann.id, :refused)
    expect count_at_risk(sam) == 0

    for (given, count) in [(Answer.refused, 1), (:no_answer, 1), (:accepted, 0)] {
      expect post_contact(sam, id, ann.id, given).status() == 201
      expect count_at_risk(sam) == count
      expect sam.get("/requests/{id}").text_at("status") == "booked"
    }
  })
}

test "a booking is at risk while its interpreter's hours don't cover the time that's still to come" {
  with_server(() => {
    office = open_office()
    (sam, ann) = (office.scheduler, hired(office, "ann", :certified))
    _ = opened_and_booked(sam, ann, [monday("09:00", "12:00"), tuesday("09:00", "12:00")])

    on_monday_at("13:00")
    for (until, count) in [("12:00", 0), ("11:59", 1)] {
      hours = json.object().put("weekday", "tuesday").put("from", "09:00").put("until", until)
      expect ann.client.put("/me/hours", `{"hours":[` + hours.finish() + "]}").status() == 204
      expect count_at_risk(sam) == count
    }

    expect ann.client.put("/me/hours", `{"hours":[]}`).status() == 204
    expect count_at_risk(sam) == 1
  })
}

test "another interpreter's refusal or hours neither put a booking at risk nor save it" {
  with_server(() => {
    office = open_office()
    sam = office.scheduler
    (ann, bo) = (hired(office, "ann", :certified), hired(office, "bo", :certified))
    id = opened(sam)
    (anns, bos) = (booked(sam, id, ann), opened_and_booked(sam, bo, [tuesday()]))
    _ = post_contact(sam, id, bo.id, :refused)
    _ = put_daily_hours(bo, "13:00", "17:00")
    expect listed_bookings(sam, "at_risk=true") == [bos]

    _ = post_contact(sam, id, ann.id, :refused)
    _ = post_contact(sam, id, bo.id, :accepted)
    expect listed_bookings(sam, "at_risk=true") == [bos, anns]
    expect listed_bookings(sam, "at_risk=true&request_id={id}") == [anns]
    next = sam.get("/bookings?at_risk=true&limit=1").text_at("next")
    expect listed_bookings(sam, "at_risk=true&limit=1&after={next}") == [anns]
  })
}

test "every tier below certified is a lower tier" {
  with_server(() => {
    office = open_office()
    (sam, tier) = (office.scheduler, each(Tier.all))
    expect outcome(sam, opened(sam), hired(office, "ann", tier)) == tier.name
    expect sam.get("/bookings?lower_tier=true").int_at("items.size")
      == if tier == :certified { 0 } else { 1 }
  })
}
