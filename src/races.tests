// Two callers act at once. A simulation only has time for a few orders, so these scenes go through
// them in turn. The database takes one step of time to answer, and the second call starts a step
// later in each round, from before the first has begun until after it has ended.
import json
import tasks
import time
import server/scenarios { Reply, checkpoint, set_peer, wait }
import ./contacts
import ./main { with_server }
import ./testing/interpreter_calls { answer, post_answer, put_credential, put_margin }
import ./testing/mailbox { mail_since, places_since }
import ./testing/scenes { hired, open_office }
import ./testing/staff_calls {
  booked, cancel_request, log_lines, move_lines, offered, opened, place_in_review, place_of,
  places_in_review, post_booking, post_cancel_booking, post_cancel_request, post_contact,
  post_offers, put_place,
}
import ./testing/times { tuesday }

with scenarios

const step = 10ms
const most_steps = 20

// Plays a round with each delay. Returns the different results, sorted.
fn at_each_delay(round: fn(Duration) -> Text) -> List<Text> {
  set_peer("sql", :slow(step))
  var results = Set<Text>()
  for steps in -most_steps..=most_steps { results.add(round(step * steps)) }
  results.keys().sorted()
}

// If the delay is negative, the second call starts first.
fn race(
  delay: Duration,
  first: concurrent fn() -> Reply,
  second: concurrent fn() -> Reply,
) -> (Reply, Reply) {
  tasks.all(
    () => {
      wait(max(0s - delay, 0s))
      first()
    },
    () => {
      wait(max(delay, 0s))
      second()
    },
  )
}

fn statuses(replies: (Reply, Reply)) -> Text { "{replies.0.status()} {replies.1.status()}" }

test "the delays reach past the end of a booking" {
  with_server(() => {
    office = open_office()
    (sam, ann) = (office.scheduler, hired(office, "ann", :certified))
    set_peer("sql", :slow(step))

    // A connection is slower until it has prepared its statements.
    durations = List.filled_by(5, _ => {
      (id, began) = (opened(sam), Clock.now())
      expect post_booking(sam, id, ann).status() == 201
      took = Clock.now() - began
      cancel_request(sam, id)
      took
    })

    expect durations.any(took => took < step * most_steps)
  })
}

test "an interpreter gets just one of two requests that overlap" {
  set_time_limit(5m)
  with_server(() => {
    office = open_office()
    (sam, ann) = (office.scheduler, hired(office, "ann", :certified))
    results = at_each_delay(delay => {
      (one, other) = (opened(sam), opened(sam, [tuesday("11:00", "13:00")]))
      replies = race(delay, () => post_booking(sam, one, ann), () => post_booking(sam, other, ann))
      for id in [one, other] { cancel_request(sam, id) }
      statuses(replies)
    })

    expect results == ["201 409", "409 201"]
  })
}

test "a request gets just one of two interpreters" {
  set_time_limit(5m)
  with_server(() => {
    office = open_office()
    sam = office.scheduler
    (ann, bo) = (hired(office, "ann", :certified), hired(office, "bo", :certified))
    results = at_each_delay(delay => {
      id = opened(sam)
      replies = race(delay, () => post_booking(sam, id, ann), () => post_booking(sam, id, bo))
      cancel_request(sam, id)
      statuses(replies)
    })

    expect results == ["201 409", "409 201"]
  })
}

test "either a booking is saved or a margin that rules it out, and never both" {
  set_time_limit(5m)
  with_server(() => {
    office = open_office()
    (sam, ann) = (office.scheduler, hired(office, "ann", :certified))
    _ = post_booking(sam, opened(sam), ann)
    results = at_each_delay(delay => {
      id = opened(sam, [tuesday("12:30", "13:00")])
      replies = race(delay, () => post_booking(sam, id, ann), () => put_margin(ann, 31))
      cancel_request(sam, id)
      expect put_margin(ann, 0).status() == 204
      statuses(replies)
    })

    expect results == ["201 409", "409 204"]
  })
}

test "a request that's canceled while it's being booked is left with no booking" {
  set_time_limit(5m)
  with_server(() => {
    office = open_office()
    (sam, ann) = (office.scheduler, hired(office, "ann", :certified))
    results = at_each_delay(delay => {
      id = opened(sam)
      replies = race(delay, () => post_booking(sam, id, ann), () => post_cancel_request(sam, id))
      expect ann.client.get("/me/bookings").json_at("items") == "[]"
      statuses(replies)
    })

    expect results == ["201 204", "409 204"]
  })
}

test "a credential that's revoked during a booking either stops it or puts it at risk" {
  set_time_limit(5m)
  with_server(() => {
    office = open_office()
    (sam, ann) = (office.scheduler, hired(office, "ann", :certified))
    results = at_each_delay(delay => {
      id = opened(sam)
      replies = race(
        delay,
        () => post_booking(sam, id, ann),
        () => put_credential(ann, :certified, "2027-03-01"),
      )
      at_risk = sam.get("/bookings?at_risk=true").int_at("items.size")
      cancel_request(sam, id)
      expect put_credential(ann, :certified, "2030-01-01").status() == 204
      "{statuses(replies)}, {at_risk} at risk"
    })

    expect results == ["201 204, 1 at risk", "409 204, 0 at risk"]
  })
}

test "an auditor never finds a refusal taken back before the booking that relied on it" {
  set_time_limit(5m)
  with_server(() => {
    office = open_office()
    sam = office.scheduler
    (ann, bo) = (hired(office, "ann", :certified), hired(office, "bo", :screened))
    results = at_each_delay(delay => {
      id = opened(sam)
      _ = post_contact(sam, id, ann.id, :refused)
      replies =
        race(delay, () => post_booking(sam, id, bo), () => post_contact(sam, id, ann.id, :accepted))
      if replies.0.status() == 201 {
        booked_at = sam.get("/bookings?request_id={id}").text_at("items.0.booked_at")
        accepted_at = sam.get("/requests/{id}/contacts").text_at("items.1.logged_at")
        expect time.Timestamp.parse(booked_at).moment()
          <= time.Timestamp.parse(accepted_at).moment()
      }

      cancel_request(sam, id)
      statuses(replies)
    })

    expect results == ["201 201", "409 201"]
  })
}

test "an auditor never finds a booking canceled before the one that it was in the way of" {
  set_time_limit(5m)
  with_server(() => {
    office = open_office()
    sam = office.scheduler
    (ann, bo) = (hired(office, "ann", :certified), hired(office, "bo", :screened))
    results = at_each_delay(delay => {
      (dummy, id) = (opened(sam), opened(sam))
      busy_with = booked(sam, dummy, ann)
      replies =
        race(delay, () => post_booking(sam, id, bo), () => post_cancel_booking(sam, busy_with))
      if replies.0.status() == 201 {
        booked_at = sam.get("/bookings?request_id={id}").text_at("items.0.booked_at")
        canceled_at = sam.get("/bookings/{busy_with}").text_at("canceled_at")
        expect time.Timestamp.parse(booked_at).moment()
          <= time.Timestamp.parse(canceled_at).moment()
      }

      cancel_request(sam, id)
      statuses(replies)
    })

    expect results == ["201 204", "409 204"]
  })
}

test "of two offers at once, just one reaches an interpreter" {
  set_time_limit(5m)
  with_server(() => {
    office = open_office()
    (sam, _ann) = (office.scheduler, hired(office, "ann", :certified))
    results = at_each_delay(delay => {
      (id, since) = (opened(sam), checkpoint())
      (one, other) = race(delay, () => post_offers(sam, id), () => post_offers(sam, id))
      expect log_lines(sam, id).size == 1 and mail_since(since).size == 1
      "{one.int_at("offered.size")} {other.int_at("offered.size")}"
    })

    expect results == ["0 1", "1 0"]
  })
}

test "a lower tier is never offered a request after the refusal above it was taken back" {
  set_time_limit(5m)
  with_server(() => {
    office = open_office()
    sam = office.scheduler
    (ann, _bo) = (hired(office, "ann", :certified), hired(office, "bo", :screened))
    results = at_each_delay(delay => {
      id = opened(sam)
      _ = offered(sam, id)
      answer(ann, id, :refused)
      replies = race(delay, () => post_offers(sam, id), () => post_answer(ann, id, :accepted))
      expect statuses(replies) == "200 204"
      log = json.decode<List<contacts.Entry>>(sam.get("/requests/{id}/contacts").json_at("items"))
      log[2..].sorted_by(entry => entry.logged_at).map(entry => entry.method.name).join(" ")
    })

    expect results == ["offer portal", "portal"]
  })
}

test "a refusal during a booking either stops it or is mailed as a withdrawal" {
  set_time_limit(5m)
  with_server(() => {
    office = open_office()
    (sam, ann) = (office.scheduler, hired(office, "ann", :certified))
    results = at_each_delay(delay => {
      (id, since) = (opened(sam), checkpoint())
      _ = offered(sam, id)
      replies = race(delay, () => post_booking(sam, id, ann), () => post_answer(ann, id, :refused))
      mailed = mail_since(since).count(line => line.starts_with("sam"))
      cancel_request(sam, id)
      "{statuses(replies)}, {mailed} mailed"
    })

    expect results == ["201 204, 1 mailed", "409 204, 0 mailed"]
  })
}

test "two withdrawals at once are mailed once, and so are two cancellations" {
  set_time_limit(5m)
  with_server(() => {
    office = open_office()
    (sam, ann) = (office.scheduler, hired(office, "ann", :certified))
    results = at_each_delay(delay => {
      (id, since) = (opened(sam), checkpoint())
      booking_id = booked(sam, id, ann)
      refusals =
        race(delay, () => post_answer(ann, id, :refused), () => post_answer(ann, id, :refused))
      expect statuses(refusals) == "204 204" and mail_since(since).size == 2

      replies =
        race(delay, () => post_cancel_booking(sam, booking_id), () => post_cancel_request(sam, id))
      expect mail_since(since).size == 3
      statuses(replies)
    })

    expect results == ["204 204", "404 204"]
  })
}

test "a booking during a move is either made for the new place, or is mailed that it has changed" {
  set_time_limit(5m)
  with_server(() => {
    office = open_office()
    (sam, ann) = (office.scheduler, hired(office, "ann", :certified))
    results = at_each_delay(delay => {
      (id, since) = (opened(sam), checkpoint())
      replies = race(delay, () => post_booking(sam, id, ann), () => put_place(sam, id, "Ward 2"))
      expect statuses(replies) == "201 204"
      mailed = mail_since(since).count(line => line.contains("place has changed"))
      expect places_since(since).last() == some("Ward 2")
      cancel_request(sam, id)
      _ = mail_since(since)
      "booked for {place_in_review(sam, replies.0.int_at("id"))}, {mailed} mailed"
    })

    expect results == ["booked for Courtroom 4, 1 mailed", "booked for Ward 2, 0 mailed"]
  })
}

test "two moves at once are recorded and mailed in turn, or just once if they're to the same place" {
  set_time_limit(5m)
  with_server(() => {
    office = open_office()
    (sam, ann) = (office.scheduler, hired(office, "ann", :certified))
    other: Str = each("A", "B")
    results = at_each_delay(delay => {
      (id, since) = (opened(sam), checkpoint())
      _ = post_booking(sam, id, ann)
      replies = race(delay, () => put_place(sam, id, "A"), () => put_place(sam, id, other))
      expect statuses(replies) == "204 204"
      lines = move_lines(sam, id).map(line => line.replace(" by sam@example.com", ""))
      expect mail_since(since).count(line => line.contains("place has changed")) == lines.size
      expect places_since(since).last() == some(place_of(sam, id))
      cancel_request(sam, id)
      "{lines.join(", ")}, now {place_of(sam, id)}"
    })

    if other == "A" {
      expect results == ["Courtroom 4 > A, now A"]
    } else {
      expect results == ["Courtroom 4 > A, A > B, now B", "Courtroom 4 > B, B > A, now A"]
    }
  })
}

test "a move during its request's cancellation is either on record or refused" {
  set_time_limit(5m)
  with_server(() => {
    sam = open_office().scheduler
    results = at_each_delay(delay => {
      id = opened(sam)
      replies = race(delay, () => put_place(sam, id, "Ward 2"), () => post_cancel_request(sam, id))
      "{statuses(replies)}, {place_of(sam, id)}, {move_lines(sam, id).size} on record"
    })

    expect results == ["204 204, Ward 2, 1 on record", "409 204, Courtroom 4, 0 on record"]
  })
}

test "a refusal during a move is of one place or the other, and neither call fails" {
  set_time_limit(5m)
  with_server(() => {
    office = open_office()
    sam = office.scheduler
    (ann, bo) = (hired(office, "ann", :certified), hired(office, "bo", :screened))
    results = at_each_delay(delay => {
      id = opened(sam)
      replies = race(
        delay,
        () => post_contact(sam, id, ann.id, :refused),
        () => put_place(sam, id, "Ward 2"),
      )
      places = places_in_review(sam, booked(sam, id, bo))
      cancel_request(sam, id)
      "{statuses(replies)}, {places}"
    })

    expect results == ["201 204, Ward 2, refused Courtroom 4", "201 204, Ward 2, refused Ward 2"]
  })
}
