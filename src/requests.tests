import server/scenarios
import ./main { with_server }
import ./testing/account_calls { joined }
import ./testing/scenes { hired, open_office }
import ./testing/staff_calls {
  booked, cancel_booking, cancel_request, listed_requests, opened, post_contact, post_request,
}
import ./testing/times { local_period, monday, on_monday_at, tuesday }

with scenarios

test "a request keeps its periods in order, and its last day is a local one" {
  with_server(() => {
    sam = open_office().scheduler
    id = opened(sam, [local_period("2027-03-04T20:00", "2027-03-04T22:00"), tuesday()])
    shown = sam.get("/requests/{id}")
    expect shown.text_at("periods.0.starts_at") == "2027-03-02T16:00:00.000Z"
    expect shown.text_at("ends_at") == "2027-03-05T04:00:00.000Z"
    expect shown.text_at("last_day") == "2027-03-04"
    expect sam.get("/requests").text_at("items.0.opened_by") == "sam@example.com"
    expect sam.get("/requests/{id + 1}").status() == 404
  })
}

test "a request needs a listed language, and a time that makes sense" {
  with_server(() => {
    sam = open_office().scheduler
    expect post_request(sam, [tuesday()], "xx").status() == 422
    expect post_request(sam, []).status() == 400
    expect post_request(sam, [tuesday(), tuesday("11:59", "13:00")]).status() == 400
    expect post_request(sam, [local_period("2027-02-01T10:00", "2027-02-01T11:00")]).status() == 400
    expect post_request(sam, [local_period("2027-03-02T10:00", "2028-03-03T10:00")]).status() == 400
    expect post_request(sam, [local_period("9999-12-30T10:00", "9999-12-31T10:00")]).status() == 400

    empty = `{"starts_at":"2027-03-02T10:00:00Z","ends_at":"2027-03-02T10:00:00Z"}`
    expect sam.post("/requests", `{"language":"es","place":"Ward 2","periods":[` + empty + "]}")
        .status()
      == 400

    expect post_request(sam, [local_period("2027-03-01T02:00", "2027-03-01T04:00")]).status() == 201
    expect post_request(sam, [local_period("9998-12-31T10:00", "9998-12-31T17:59")]).status() == 201
  })
}

test "a request may have 100 periods, and no more" {
  with_server(() => {
    (sam, first) = (open_office().scheduler, tuesday("10:00", "11:00"))
    daily = List.filled_by(101, day => {
      Period { starts_at: first.starts_at + 24h * day, ends_at: first.ends_at + 24h * day }
    })

    expect post_request(sam, daily[..100]).status() == 201
    expect post_request(sam, daily).status() == 400
  })
}

test "an auditor reads requests but opens none, and an interpreter does neither" {
  with_server(() => {
    office = open_office()
    id = opened(office.scheduler)
    (al, ann) = (joined(office.admin, "al", :auditor), joined(office.admin, "ann", :interpreter))
    expect al.client.get("/requests/{id}").status() == 200
    expect post_request(al.client, [tuesday()]).status() == 403
    expect ann.client.get("/requests/{id}").status() == 403
    expect post_request(ann.client, [tuesday()]).status() == 403
  })
}

test "a request is listed as accepted while it's open, isn't over, and someone's acceptance stands" {
  with_server(() => {
    office = open_office()
    sam = office.scheduler
    (ann, bo) = (hired(office, "ann", :certified), hired(office, "bo", :certified))
    (early, late, _unasked) = (opened(sam, [monday()]), opened(sam), opened(sam))
    for id in [early, late] { _ = post_contact(sam, id, ann.id, :accepted) }
    _ = post_contact(sam, late, ann.id, :no_answer)
    _ = post_contact(sam, late, bo.id, :refused)
    expect listed_requests(sam, "accepted=true&status=open") == [late, early]
    expect listed_requests(sam, "accepted=false").size == 3

    next = sam.get("/requests?accepted=true&limit=1").text_at("next")
    expect listed_requests(sam, "accepted=true&after={next}") == [early]

    _ = post_contact(sam, late, ann.id, :refused)
    expect listed_requests(sam, "accepted=true") == [early]
    _ = post_contact(sam, late, bo.id, :accepted)
    on_monday_at("10:59")
    expect listed_requests(sam, "accepted=true") == [late, early]
    on_monday_at("11:01")
    expect listed_requests(sam, "accepted=true") == [late]

    booking_id = booked(sam, late, bo)
    expect listed_requests(sam, "accepted=true") == []
    expect listed_requests(sam, "accepted=true&status=booked") == []
    cancel_booking(sam, booking_id)
    expect listed_requests(sam, "accepted=true") == [late]
    cancel_request(sam, late)
    expect listed_requests(sam, "accepted=true") == []
  })
}
