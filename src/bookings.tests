import tasks
import server/scenarios { TestClient, move_clock }
import server/test_db
import ./main { with_server }
import ./testing/account_calls { Person, joined }
import ./testing/interpreter_calls { put_credential, put_daily_hours, put_margin }
import ./testing/scenes { hired, open_office }
import ./testing/staff_calls {
  available, booked, opened, outcome, post_booking, post_cancel_booking, post_contact, post_request,
}
import ./testing/times { local_period, monday, move_clock_to, on_monday_at, tuesday }

with scenarios

test "a lower tier is booked only once everyone available above it has refused this request" {
  with_server(() => {
    office = open_office()
    sam = office.scheduler
    (ann, bo) = (hired(office, "ann", :certified), hired(office, "bo", :certified))
    (cy, di) = (hired(office, "cy", :registered), hired(office, "di", :screened))
    (id, other) = (opened(sam), opened(sam))

    _ = post_contact(sam, id, ann.id, :refused)
    _ = post_contact(sam, id, bo.id, :no_answer)
    _ = post_contact(sam, other, bo.id, :refused)
    expect outcome(sam, id, cy) == "higher_tier_available"
    _ = post_contact(sam, id, bo.id, :refused)
    expect outcome(sam, id, di) == "higher_tier_available"
    _ = post_contact(sam, id, cy.id, :refused)
    expect outcome(sam, id, cy) == "has_refused"
    expect outcome(sam, id, di) == "screened"

    expect sam.get("/requests/{id}").text_at("status") == "booked"
    expect outcome(sam, id, di) == "not_open"
    expect sam.get("/requests?status=open").int_at("items.size") == 1
    expect sam.get("/requests?status=open").int_at("items.0.id") == other
  })
}

test "someone who becomes available after the calls has to be asked too" {
  with_server(() => {
    office = open_office()
    sam = office.scheduler
    (ann, bo) = (hired(office, "ann", :certified, "2027-03-01"), hired(office, "bo", :registered))
    id = opened(sam)
    expect outcome(sam, id, ann) == "credential_expired"
    _ = put_credential(ann, :certified, "2027-03-02")
    expect outcome(sam, id, bo) == "higher_tier_available"
    expect outcome(sam, id, ann) == "certified"
  })
}

test "a booking and its margin make an interpreter unavailable" {
  with_server(() => {
    office = open_office()
    sam = office.scheduler
    (ann, bo) = (hired(office, "ann", :certified), hired(office, "bo", :registered))
    _ = put_margin(ann, 30)
    expect outcome(sam, opened(sam), ann) == "certified"
    expect outcome(sam, opened(sam, [tuesday("09:00", "09:31")]), ann) == "already_booked"
    expect outcome(sam, opened(sam, [tuesday("09:00", "09:30")]), ann) == "certified"

    too_close = opened(sam, [tuesday("12:29", "13:00")])
    expect available(sam, too_close) == "/bo/"
    expect outcome(sam, too_close, ann) == "already_booked"
    expect outcome(sam, too_close, bo) == "registered"
    expect outcome(sam, opened(sam, [tuesday("12:30", "13:00")]), ann) == "certified"
  })
}

test "only a scheduler books, only a credential's holder is booked, and only in time" {
  with_server(() => {
    office = open_office()
    (sam, ann) = (office.scheduler, hired(office, "ann", :certified))
    (al, id) = (joined(office.admin, "al", :auditor), opened(sam))
    expect post_booking(al.client, id, ann).status() == 403
    expect post_booking(ann.client, id, ann).status() == 403
    expect outcome(sam, id, al) == "no_credential"
    move_clock(48h)
    expect outcome(sam, id, ann) == "ended"
  })
}

test "when schedulers race, an interpreter gets one of two requests, and a request one interpreter" {
  set_time_limit(120s)
  with_server(() => {
    office = open_office()
    sam = office.scheduler
    people = [hired(office, "ann", :certified), hired(office, "bo", :certified)]
    ids = [opened(sam), opened(sam, [tuesday("11:00", "13:00")])]
    statuses = simulate(only: [], () => {
      tasks.map_index(4, i => post_booking(sam, ids[i / 2], people[i % 2]).status())
    })

    expect statuses == [201, 409, 409, 201] or statuses == [409, 201, 201, 409]
  })
}

test "a retry gets the first booking, even if its reply was lost" {
  set_time_limit(5m)
  with_server(() => {
    office = open_office()
    (ann, id) = (hired(office, "ann", :certified), opened(office.scheduler))
    sam = office.scheduler.with_header("idempotency-key", "k")
    _ = simulate(only: [:lost_reply], () => post_booking(sam, id, ann))
    expect outcome(sam, id, ann) == "certified"
    expect test_db.rows("select id from booking").size == 1
  })
}

test "canceling a booking reopens its request, and canceling a request closes it for good" {
  with_server(() => {
    office = open_office()
    (sam, ann) = (office.scheduler, hired(office, "ann", :certified))
    (first, second) = (opened(sam), opened(sam))
    booking_id = booked(sam, first, ann)
    expect post_cancel_booking(ann.client, booking_id).status() == 403
    staff_calls.cancel_booking(sam, booking_id)
    expect post_cancel_booking(sam, booking_id).status() == 404
    expect sam.get("/requests/{first}").text_at("status") == "open"

    expect outcome(sam, second, ann) == "certified"
    staff_calls.cancel_request(sam, second)
    expect sam.get("/requests/{second}").text_at("status") == "canceled"
    expect outcome(sam, second, ann) == "not_open"
    expect outcome(sam, first, ann) == "certified"
  })
}

test "work that was done keeps its margin when its request is canceled" {
  with_server(() => {
    office = open_office()
    (sam, ann) = (office.scheduler, hired(office, "ann", :certified))
    _ = put_margin(ann, 30)
    on_monday_at("08:00")
    hearing = opened(sam, [monday("09:00", "17:00")])
    expect outcome(sam, hearing, ann) == "certified"

    // A call takes a moment, and this one has to be over by 12:00.
    move_clock_to("2027-03-01T11:59:59-06:00")
    staff_calls.cancel_request(sam, hearing)
    expect ann.client.get("/me/bookings").json_at("items") == "[]"

    too_soon = opened(sam, [monday("12:29", "14:00")])
    expect available(sam, too_soon) == "//"
    expect outcome(sam, too_soon, ann) == "already_booked"

    in_time = opened(sam, [monday("12:30", "14:00")])
    expect available(sam, in_time) == "ann//"
    expect outcome(sam, in_time, ann) == "certified"
    expect put_margin(ann, 31).text_at("code") == "bookings_too_close"
  })
}

test "a canceled booking holds no time if it hadn't begun, and none against its own request" {
  with_server(() => {
    office = open_office()
    (sam, ann) = (office.scheduler, hired(office, "ann", :certified))
    _ = put_margin(ann, 30)
    on_monday_at("08:00")
    first = booked(sam, opened(sam, [monday("09:00", "17:00")]), ann)

    on_monday_at("08:55")
    staff_calls.cancel_booking(sam, first)
    id = opened(sam, [monday("09:00", "10:00")])
    second = post_booking(sam, id, ann)
    expect second.status() == 201

    on_monday_at("09:30")
    staff_calls.cancel_booking(sam, second.int_at("id"))
    expect outcome(sam, id, ann) == "certified"
  })
}

test "a booking in another language counts against an interpreter's time" {
  with_server(() => {
    office = open_office()
    _ = office.admin.put("/languages/vi", `{"name":"Vietnamese"}`)
    sam = office.scheduler
    (ann, bo) = (hired(office, "ann", :certified), hired(office, "bo", :registered))
    _ = put_credential(ann, :screened, "2030-01-01", "vi")
    expect outcome(sam, post_request(sam, [tuesday()], "vi").int_at("id"), ann) == "screened"

    id = opened(sam)
    expect outcome(sam, id, ann) == "already_booked"
    expect outcome(sam, id, bo) == "registered"
  })
}

test "a request that has begun can be booked, and its refusals outlast a canceled booking" {
  with_server(() => {
    office = open_office()
    sam = office.scheduler
    (ann, bo, id) = (hired(office, "ann", :certified), hired(office, "bo", :screened), opened(sam))
    _ = post_contact(sam, id, ann.id, :refused)
    staff_calls.cancel_booking(sam, booked(sam, id, bo))

    move_clock_to("2027-03-02T11:59:00-06:00")
    expect outcome(sam, id, ann) == "has_refused"
    expect outcome(sam, id, bo) == "screened"
    staff_calls.cancel_request(sam, id)
    expect post_contact(sam, id, ann.id, :accepted).status() == 201
  })
}

test "a night's booking needs its credential on the second day, and is at risk without it" {
  with_server(() => {
    office = open_office()
    (sam, ann) = (office.scheduler, hired(office, "ann", :certified, "2027-03-02"))
    _ = put_daily_hours(ann, "00:00", "24:00")
    night = opened(sam, [local_period("2027-03-02T22:00", "2027-03-03T00:01")])
    expect outcome(sam, night, ann) == "credential_expired"
    _ = put_credential(ann, :certified, "2027-03-03")
    expect outcome(sam, night, ann) == "certified"

    // This one ends on March 3 in UTC, but not at the office.
    expect outcome(sam, opened(sam, [tuesday("19:00", "20:00")]), ann) == "certified"
    _ = put_credential(ann, :certified, "2027-03-02")
    at_risk = sam.get("/bookings?at_risk=true")
    expect at_risk.int_at("items.size") == 1 and at_risk.int_at("items.0.request_id") == night
  })
}

test "partway through a trial, a lower tier doesn't go ahead of someone who's free for the rest" {
  with_server(() => {
    office = open_office()
    sam = office.scheduler
    (ann, bo) = (hired(office, "ann", :certified), hired(office, "bo", :certified))
    cy = hired(office, "cy", :screened)
    wednesday = local_period("2027-03-03T10:00", "2027-03-03T12:00")
    trial = opened(sam, [tuesday(), wednesday])
    booking_id = booked(sam, trial, ann)
    expect outcome(sam, opened(sam), bo) == "certified"

    // Ann falls ill after the first day, which Bo spent elsewhere.
    move_clock_to("2027-03-02T18:00:00-06:00")
    _ = post_contact(sam, trial, ann.id, :refused)
    staff_calls.cancel_booking(sam, booking_id)
    expect outcome(sam, trial, cy) == "higher_tier_free_for_rest"
    expect outcome(sam, opened(sam, [wednesday]), bo) == "certified"
  })
}

type Hindrance =
  | booked_first_day
  | booked_last_day
  | blocked_first_day
  | blocked_last_day
  | blocked_both_days
  | starts_late

// Keeps them from some of a trial on Tuesday from 10:00 to 12:00 and Wednesday from 10:00 to 16:00.
// Returns the time from which they could take all that's left of it, if there is one.
fn hinder(scheduler: TestClient, person: Person, hindrance: Hindrance) -> Str? {
  if hindrance is :blocked_first_day | :blocked_both_days {
    expect person.client.put("/me/blocked_dates/2027-03-02", "").status() == 204
  }

  if hindrance is :blocked_last_day | :blocked_both_days {
    expect person.client.put("/me/blocked_dates/2027-03-03", "").status() == 204
  }

  match hindrance {
    :booked_first_day => {
      expect outcome(scheduler, opened(scheduler, [tuesday("10:00", "11:00")]), person)
        == "certified"
      "2027-03-02T11:00"
    }
    :booked_last_day => {
      expect put_margin(person, 30).status() == 204
      morning = local_period("2027-03-03T10:00", "2027-03-03T11:00")
      expect outcome(scheduler, opened(scheduler, [morning]), person) == "certified"
      "2027-03-03T11:30"
    }
    :starts_late => {
      expect put_daily_hours(person, "11:00", "17:00").status() == 204
      "2027-03-03T11:00"
    }
    :blocked_first_day => "2027-03-02T12:00"
    :blocked_last_day | :blocked_both_days => none
  }
}

test "a higher tier has to be asked just when they could take all the time that's left" {
  set_time_limit(120s)
  with_server(() => {
    office = open_office()
    sam = office.scheduler
    ann = hired(office, "ann", :certified)

    // Each keeps to one request, since a canceled booking still holds the time that has gone by.
    (bo, cy) = (hired(office, "bo", :screened), hired(office, "cy", :screened))
    free_from = hinder(sam, ann, each(Hindrance.all))
    periods = [tuesday(), local_period("2027-03-03T10:00", "2027-03-03T16:00")]
    (unasked, refused) = (opened(sam, periods), opened(sam, periods))
    _ = post_contact(sam, refused, ann.id, :refused)

    for day in ["2027-03-02", "2027-03-03"] {
      for clock in ["09:00", "10:59", "11:00", "11:29", "11:30", "11:59", "12:00", "15:59"] {
        now: Text = "{day}T{clock}"
        move_clock_to("{now}:00-06:00")
        is_free = free_from is some(start) and start <= now
        for (id, person) in [(unasked, bo), (refused, cy)] {
          reply = post_booking(sam, id, person)
          expect reply.status() == if is_free and id == unasked { 409 } else { 201 }
          if reply.status() == 201 { staff_calls.cancel_booking(sam, reply.int_at("id")) }
        }
      }
    }
  })
}
