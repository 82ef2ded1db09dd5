import tasks
import server/scenarios { Reply, move_clock }
import ./main { with_server }
import ./testing/account_calls { Person, joined, signed_in }
import ./testing/interpreter_calls { put_daily_hours, put_margin }
import ./testing/scenes { hired, open_office }
import ./testing/staff_calls {
  booked, cancel_booking, cancel_request, opened, outcome, post_booking,
}
import ./testing/times { monday, on_monday_at, tuesday }

with scenarios

test "a clock time reads back" (minute: Minute) {
  expect ClockTime.read("{ClockTime { minute }}") == ClockTime { minute }
}

expect ClockTime.read(each("24:01", "9:00", "09:00:30", "09:60", "")) is none

test "new weekly hours replace the old" {
  with_server(() => {
    ann = joined(signed_in("admin"), "ann", :interpreter)
    expect put_daily_hours(ann, "09:00", "17:00").status() == 204
    night = `{"hours":[{"weekday":"monday","from":"22:00","until":"24:00"},`
      + `{"weekday":"tuesday","from":"00:00","until":"06:30"}]}`
    expect ann.client.put("/me/hours", night).status() == 204
    expect put_daily_hours(ann, "22:00", "06:00").status() == 400
    expect ann.client.get("/me/hours").body == night

    expect ann.client.put("/me/hours", `{"hours":[]}`).status() == 204
    expect ann.client.get("/me/hours").body == `{"hours":[]}`
  })
}

// Sets that many windows on Monday, each a minute long.
fn put_windows(person: Person, count: Int) -> Reply {
  hours = List.filled_by(count, minute => {
    (from, until) = (ClockTime { minute }, ClockTime { minute: minute + 1 })
    json.object().put("weekday", "monday").put("from", "{from}").put("until", "{until}").finish()
  })

  person.client.put("/me/hours", `{"hours":[` + hours.join(",") + "]}")
}

test "a week may have 100 windows, and no more" {
  with_server(() => {
    ann = joined(signed_in("admin"), "ann", :interpreter)
    expect put_windows(ann, 100).status() == 204
    saved = ann.client.get("/me/hours")
    expect saved.int_at("hours.size") == 100
    expect put_windows(ann, 101).status() == 400
    expect ann.client.get("/me/hours").body == saved.body
  })
}

test "each interpreter has their own hours, blocked dates, margin and phone number" {
  with_server(() => {
    admin = signed_in("admin")
    (ann, bo) = (joined(admin, "ann", :interpreter), joined(admin, "bo", :interpreter))
    _ = put_daily_hours(ann, "09:00", "17:00")
    for _ in 0..2 {
      expect ann.client.put("/me/blocked_dates/2027-03-02", "").status() == 204
    }

    expect put_margin(ann, 45).status() == 204
    expect put_margin(ann, -1).status() == 400 and put_margin(ann, 1441).status() == 400
    expect ann.client.put("/me/phone", `{"phone":"555-0199"}`).status() == 204

    expect bo.client.get("/me/hours").json_at("hours") == "[]"
    expect bo.client.get("/me/blocked_dates").json_at("items") == "[]"
    expect bo.client.get("/me").int_at("travel_minutes") == 0
    expect bo.client.get("/me").text_at("phone") == "555-0100"
    expect bo.client.delete("/me/blocked_dates/2027-03-02").status() == 404
    expect bo.client.put("/me/hours", `{"hours":[]}`).status() == 204

    expect ann.client.get("/me/hours").int_at("hours.size") == 7
    expect ann.client.get("/me").int_at("travel_minutes") == 45
    expect ann.client.get("/me").text_at("phone") == "555-0199"
    expect ann.client.get("/me/blocked_dates").json_at("items") == `[{"day":"2027-03-02"}]`
    expect ann.client.delete("/me/blocked_dates/2027-03-02").status() == 204
    expect ann.client.get("/me/blocked_dates").json_at("items") == "[]"
  })
}

test "an interpreter sees only their own bookings, until those end or are canceled" {
  with_server(() => {
    office = open_office()
    sam = office.scheduler
    (ann, bo) = (hired(office, "ann", :certified), hired(office, "bo", :certified))
    (late, early) = (opened(sam, [tuesday("14:00", "15:00")]), opened(sam))
    for id in [late, early] { expect outcome(sam, id, ann) == "certified" }
    expect ann.client.get("/me/bookings").int_at("items.0.request_id") == early
    expect ann.client.get("/me/bookings").text_at("items.1.place") == "Courtroom 4"
    expect bo.client.get("/me/bookings").json_at("items") == "[]"

    cancel_request(sam, early)
    expect ann.client.get("/me/bookings").int_at("items.size") == 1
    move_clock(48h)
    expect ann.client.get("/me/bookings").json_at("items") == "[]"
  })
}

test "a margin can't grow past the gap between two bookings that are still to come" {
  with_server(() => {
    office = open_office()
    (sam, ann) = (office.scheduler, hired(office, "ann", :certified))
    hearing = opened(sam, [tuesday("09:00", "09:55"), tuesday("10:00", "12:00")])
    for id in [hearing, opened(sam, [tuesday("13:00", "14:00")])] {
      expect outcome(sam, id, ann) == "certified"
    }

    expect put_margin(ann, 60).status() == 204
    expect put_margin(ann, 61).text_at("code") == "bookings_too_close"
    expect ann.client.get("/me").int_at("travel_minutes") == 60

    move_clock(33h + 30m)  // to 12:30 on Tuesday, between the two
    expect put_margin(ann, 61).status() == 409
    move_clock(1h)
    expect put_margin(ann, 61).status() == 204
  })
}

test "a margin runs from the end of a booking that was canceled partway and made again" {
  with_server(() => {
    office = open_office()
    (sam, ann) = (office.scheduler, hired(office, "ann", :certified))
    hearing = opened(sam, [monday("09:00", "10:00")])
    booking_id = booked(sam, hearing, ann)
    expect outcome(sam, opened(sam, [monday("10:30", "11:00")]), ann) == "certified"

    on_monday_at("09:10")
    cancel_booking(sam, booking_id)
    expect outcome(sam, hearing, ann) == "certified"
    expect put_margin(ann, 31).status() == 409 and put_margin(ann, 30).status() == 204
  })
}

test "when a larger margin races a booking that it rules out, only one is saved" {
  set_time_limit(120s)
  with_server(() => {
    office = open_office()
    (sam, ann) = (office.scheduler, hired(office, "ann", :certified))
    _ = post_booking(sam, opened(sam), ann)
    id = opened(sam, [tuesday("12:30", "13:00")])
    statuses = simulate(only: [], () => {
      tasks.all(() => post_booking(sam, id, ann).status(), () => put_margin(ann, 31).status())
    })

    expect statuses == (201, 409) or statuses == (409, 204)
  })
}
