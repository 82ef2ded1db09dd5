import server/scenarios { checkpoint, kill, move_clock, set_peer, start, wait }
import ./candidate { Answer }
import ./main { with_server }
import ./testing/account_calls { disable, joined }
import ./testing/interpreter_calls { answer, post_answer }
import ./testing/mailbox { last_text, mail_since, places_since }
import ./testing/scenes { Court, Hearing, open_court, open_hearing }
import ./testing/staff_calls {
  booked, cancel_booking, cancel_request, listed_bookings, move_lines, move_to, offered, opened,
  outcome, post_booking, post_cancel_booking, post_contact,
}
import ./testing/times { local_period, monday, move_clock_to, on_monday_at, tuesday }

with scenarios

// Brings the relay back, and returns what's then sent.
fn mail_after_outage() -> List<Text> {
  since = checkpoint()
  set_peer("smtp", :ok)
  mail_since(since)
}

test "each offer is one mail, and a call that fails mails nobody" {
  with_server(() => {
    Court { sam, bo, .. } = open_court()
    since = checkpoint()
    _ = offered(sam, 1)
    expect offered(sam, 1) == [] and outcome(sam, 1, bo) == "higher_tier_available"
    expect post_cancel_booking(sam, 1).status() == 404
    expect mail_since(since) == ["ann: You're offered request 1", "cy: You're offered request 1"]
    expect not last_text(since, "ann").contains("cy")

    move_clock(1h)
    _ = offered(sam, 1)
    expect mail_since(since).size == 4
  })
}

test "a mail has the request's id, language, place and every period, by the office's clock" {
  with_server(() => {
    court = open_court()

    // The clocks go forward in the last.
    night = local_period("2027-03-13T22:00", "2027-03-14T05:00")
    id = opened(court.sam, [night, monday(), tuesday("20:00", "21:30")])
    details = """
      Request: 2
      Language: Spanish (es)
      Place: Courtroom 4
      From Mon 2027-03-01 10:00 CST to Mon 2027-03-01 11:00 CST
      From Tue 2027-03-02 20:00 CST to Tue 2027-03-02 21:30 CST
      From Sat 2027-03-13 22:00 CST to Sun 2027-03-14 06:00 CDT
      """

    for step, opening in [
      "You're offered",
      "You're booked",
      "Your booking for this request is canceled",
    ] {
      since = checkpoint()
      match step {
        0 => _ = offered(court.sam, id)
        1 => _ = booked(court.sam, id, court.ann)
        else => cancel_booking(court.sam, 1)
      }

      _ = mail_since(since)
      expect last_text(since, "ann").starts_with(opening)
      expect last_text(since, "ann").trim_end().ends_with(details)
    }
  })
}

test "a language that's renamed is mailed by its new name, which no other can take" {
  with_server(() => {
    Hearing { admin, sam, .. } = open_hearing()
    expect admin.put("/languages/es", `{"name":"Castilian"}`).status() == 204
    expect admin.put("/languages/ca", `{"name":"Castilian"}`).status() == 409
    expect admin.get("/languages").json_at("items") == `[{"code":"es","name":"Castilian"}]`

    since = checkpoint()
    _ = offered(sam, 1)
    expect mail_since(since) == ["ann: You're offered request 1"]
    expect last_text(since, "ann").contains("\nLanguage: Castilian (es)\n")
  })
}

test "canceling a booking that's over reopens its request, mails nobody, and can't be undone" {
  with_server(() => {
    (Hearing { sam, ann, .. }, since) = (open_hearing(), checkpoint())
    booking_id = booked(sam, 1, ann)
    expect mail_since(since) == ["ann: You're booked for request 1"]

    move_clock_to("2027-03-02T12:01:00-06:00")
    cancel_booking(sam, booking_id)
    expect sam.get("/requests/1").text_at("status") == "open"
    again = post_booking(sam, 1, ann)
    expect again.status() == 409 and again.text_at("code") == "ended"
    expect mail_since(since) == ["ann: You're booked for request 1"]
  })
}

test "any place can be mailed, and stays out of the headers" {
  with_server(() => {
    court = open_court()
    place: Text = each("Ward 2\r\nBcc: x@example.com\r\n.\r\n", "a\rb\u{1}\u{7f}", "é".repeat(500))
    body = json.object().put("language", "es").put("place", place).put("periods", [monday()])
    (id, since) = (court.sam.post("/requests", body.finish()).int_at("id"), checkpoint())
    _ = booked(court.sam, id, court.ann)
    expect mail_since(since) == ["ann: You're booked for request 2"]
  })
}

test "after an outage and a restart, just the mail that's still true is sent" {
  set_time_limit(120s)
  with_server(() => {
    court = open_court()
    id = opened(court.sam, [local_period("2027-03-08T10:00", "2027-03-08T11:00")])
    set_peer("smtp", :down)
    _ = offered(court.sam, id)
    cancel_booking(court.sam, booked(court.sam, id, court.ann))
    _ = booked(court.sam, id, court.cy)
    kill()
    start([])
    expect mail_after_outage()
      == ["ann: Your booking for request 2 is canceled", "cy: You're booked for request 2"]

    since = checkpoint()
    disable(court.admin, court.cy.id)
    for _ in 0..2 { cancel_request(court.sam, id) }

    expect mail_since(since) == ["cy: Your booking for request 2 is canceled"]
  })
}

test "a waiting cancellation is dropped once they've been booked for that request again" {
  with_server(() => {
    court = open_court()
    (other, ann) = (opened(court.sam), court.ann)
    set_peer("smtp", :down)
    for id in [1, other, 1, other] { cancel_booking(court.sam, booked(court.sam, id, ann)) }
    _ = booked(court.sam, 1, ann)
    expect mail_after_outage()
      == ["ann: You're booked for request 1", "ann: Your booking for request 2 is canceled"]
  })
}

test "a disabled account gets only cancellations, and a canceled request's offers are dropped" {
  with_server(() => {
    court = open_court()
    (sam, ann) = (court.sam, court.ann)
    (filled, canceled) = (opened(sam), opened(sam, [monday()]))
    set_peer("smtp", :down)
    for id in [1, canceled] { _ = offered(sam, id) }
    for id in [filled, canceled] { _ = booked(court.sam, id, ann) }
    cancel_request(sam, canceled)
    disable(court.admin, ann.id)
    expect mail_after_outage()
      == ["ann: Your booking for request 3 is canceled", "cy: You're offered request 1"]
  })
}

test "mail waits for as long as its request isn't over" {
  set_time_limit(120s)
  with_server(() => {
    court = open_court()
    trial = opened(court.sam, [tuesday(), local_period("2027-03-10T10:00", "2027-03-10T11:00")])
    set_peer("smtp", :down)
    _ = offered(court.sam, 1)
    cancel_booking(court.sam, booked(court.sam, 1, court.ann))
    _ = booked(court.sam, opened(court.sam, [monday()]), court.cy)
    _ = booked(court.sam, trial, court.ann)
    for _ in 0..2 {
      move_clock(24h * 4)
      wait(1m)
    }

    expect mail_after_outage() == ["ann: You're booked for request 2"]
  })
}

test "a relay that hangs, defers or refuses holds up no call, and the mail goes once it's mended" {
  set_time_limit(120s)
  with_server(() => {
    court = open_court()
    set_peer("smtp", each(scenarios.PeerResponse.stall, :status(451), :status(550)))
    began = Clock.now()
    _ = booked(court.sam, 1, court.ann)
    expect Clock.now() - began < 1s
    wait(1m)
    expect mail_after_outage() == ["ann: You're booked for request 1"]
  })
}

// More than the round trips to the database that it takes to send a mail.
const rounds = 14

// The database is slow, so that some rounds cancel while the booking's mail is being written.
test "a mail that's already on its way to the relay is called back if it's no longer true" {
  set_time_limit(120s)
  with_server(() => {
    (court, step, at_first) = (open_court(), 200ms, checkpoint())
    for steps in 0..rounds {
      set_peer("sql", :slow(step))
      booking_id = booked(court.sam, 1, court.ann)
      wait(step * steps)
      cancel_booking(court.sam, booking_id)
      wait(step)
      since = checkpoint()
      wait(step * 10)
      set_peer("sql", :ok)
      expect mail_since(since) == ["ann: Your booking for request 1 is canceled"]
    }

    expect 0 < mail_since(at_first).count(line => line.contains("You're booked")) < rounds
  })
}

const withdrew = "The interpreter has withdrawn from request"

test "whoever made a booking is mailed once when its interpreter changes their answer to refused" {
  with_server(() => {
    court = open_court()
    (sam, ann, at_first) = (court.sam, court.ann, checkpoint())
    booking_id = booked(court.sam, 1, ann)
    expect mail_since(at_first) == ["ann: You're booked for request 1"]

    since = checkpoint()
    answer(ann, 1, :refused)
    expect listed_bookings(sam, "at_risk=true") == [booking_id]
    expect mail_since(since) == ["sam: {withdrew} 1"]
    expect last_text(since, "sam").starts_with("ann, whom you booked")
    for name in ["ann", "sam"] {
      expect last_text(at_first, name)
        .contains("Courtroom 4\nFrom Mon 2027-03-01 10:00 CST to Mon 2027-03-01 11:00 CST")
    }

    answer(ann, 1, :refused)
    expect mail_since(since).size == 1
    answer(ann, 1, :accepted)
    expect listed_bookings(sam, "at_risk=true") == [] and mail_since(since).size == 1
    answer(ann, 1, :refused)
    expect mail_since(since).size == 2
    answer(ann, 1, :accepted)
    on_monday_at("11:01")
    expect post_answer(ann, 1, :refused).text_at("code") == "not_open"
    expect mail_since(since).size == 2
  })
}

test "a refusal is no withdrawal if they aren't booked, or if staff have already logged it" {
  with_server(() => {
    (court, before) = (open_court(), checkpoint())
    _ = offered(court.sam, 1)
    _ = booked(court.sam, opened(court.sam), court.ann)
    _ = mail_since(before)

    since = checkpoint()
    answer(court.ann, 1, :refused)
    _ = post_contact(court.sam, 2, court.ann.id, :refused)
    answer(court.ann, 2, :refused)
    expect mail_since(since) == []
  })
}

type Sequel =
  | nothing
  | another_accepts
  | accepts_another_request
  | refuses_again
  | accepts
  | accepts_by_phone
  | wavers
  | wavers_by_phone
  | booking_canceled
  | booker_disabled

test "a waiting withdrawal goes to whoever booked them, unless it's taken back or overtaken" {
  set_time_limit(120s)
  with_server(() => {
    (court, sequel, before) = (open_court(), each(Sequel.all), checkpoint())
    (sam, ann, di) = (court.sam, court.ann, joined(court.admin, "di", :scheduler))
    _ = post_contact(sam, 1, ann.id, :accepted)
    booking_id = booked(di.client, 1, ann)
    _ = mail_since(before)
    set_peer("smtp", :down)
    answer(ann, 1, :refused)
    match sequel {
      :nothing => {}
      :another_accepts => _ = post_contact(sam, 1, court.cy.id, :accepted)
      :accepts_another_request => _ = post_contact(sam, opened(sam), ann.id, :accepted)
      :refuses_again => answer(ann, 1, :refused)
      :accepts => answer(ann, 1, :accepted)
      :accepts_by_phone => _ = post_contact(sam, 1, ann.id, :accepted)
      :wavers => for given in [Answer.accepted, :refused] { answer(ann, 1, given) }
      :wavers_by_phone => for given in [Answer.accepted, :refused] {
        _ = post_contact(sam, 1, ann.id, given)
      }
      :booking_canceled => {
        cancel_booking(sam, booking_id)
        _ = booked(court.sam, 1, court.cy)
      }
      :booker_disabled => disable(court.admin, di.id)
    }

    goes =
      sequel is :nothing | :another_accepts | :accepts_another_request | :refuses_again | :wavers
    expect mail_after_outage().filter(line => line.contains(withdrew)).join(", ")
      == if goes { "di: {withdrew} 1" } else { "" }
  })
}

const moved = "The place has changed for request"

test "just whoever is booked is mailed a move, and the same place again is no move" {
  with_server(() => {
    (court, before) = (open_court(), checkpoint())
    _ = offered(court.sam, 1)
    _ = booked(court.sam, 1, court.ann)
    _ = mail_since(before)

    since = checkpoint()
    for _ in 0..2 {
      move_to(court.sam, 1, "Courtroom 7")
      expect mail_since(since) == ["ann: {moved} 1"] and move_lines(court.sam, 1).size == 1
    }

    expect last_text(since, "ann").trim_end() == """
      The place has changed for this request. You're expected at the one below.

      Request: 1
      Language: Spanish (es)
      Place: Courtroom 7
      From Mon 2027-03-01 10:00 CST to Mon 2027-03-01 11:00 CST
      """
  })
}

test "after an outage and a restart, a move goes to whoever is still booked, with the latest place" {
  set_time_limit(120s)
  with_server(() => {
    court = open_court()
    id = opened(court.sam, [local_period("2027-03-08T10:00", "2027-03-08T11:00")])
    set_peer("smtp", :down)
    booking_id = booked(court.sam, id, court.ann)
    move_to(court.sam, id, "Courtroom 7")
    cancel_booking(court.sam, booking_id)
    _ = booked(court.sam, id, court.cy)
    move_to(court.sam, id, "Courtroom 9")
    kill()
    start([])

    since = checkpoint()
    expect mail_after_outage() == [
      "ann: Your booking for request 2 is canceled",
      "cy: {moved} 2",
      "cy: You're booked for request 2",
    ]
    expect places_since(since) == ["Courtroom 9", "Courtroom 9", "Courtroom 9"]
  })
}

type AfterMove =
  | nothing
  | withdraws
  | moves_back
  | begins
  | ends
  | booking_canceled
  | booked_again
  | request_canceled
  | disabled

test "a waiting move is dropped only if the request is over, that booking canceled or they're disabled" {
  set_time_limit(120s)
  with_server(() => {
    (court, sequel, before) = (open_court(), each(AfterMove.all), checkpoint())
    (sam, ann) = (court.sam, court.ann)
    booking_id = booked(court.sam, 1, ann)
    _ = mail_since(before)
    set_peer("smtp", :down)
    move_to(sam, 1, "Courtroom 7")
    wait(2s)  // so that its first try fails
    match sequel {
      :nothing => {}
      :withdraws => answer(ann, 1, :refused)
      :moves_back => move_to(sam, 1, "Courtroom 4")
      :begins => on_monday_at("10:30")
      :ends => on_monday_at("11:01")
      :booking_canceled => cancel_booking(sam, booking_id)
      :booked_again => {
        cancel_booking(sam, booking_id)
        _ = booked(court.sam, 1, ann)
      }
      :request_canceled => cancel_request(sam, 1)
      :disabled => disable(court.admin, ann.id)
    }

    expect mail_after_outage().count(line => line == "ann: {moved} 1") == match sequel {
      :nothing | :withdraws | :begins => 1
      :moves_back => 2
      else => 0
    }
  })
}

// As in the scene that cancels, some rounds move the request while a mail is being written.
test "a mail that's already on its way to the relay is written again if its request moves" {
  set_time_limit(120s)
  with_server(() => {
    (court, step) = (open_court(), 200ms)
    var sent_before = 0
    for steps in 0..rounds {
      (id, at_first) = (opened(court.sam), checkpoint())
      set_peer("sql", :slow(step))
      booking_id = booked(court.sam, id, court.ann)
      wait(step * steps)
      move_to(court.sam, id, "Courtroom 7")
      wait(step)
      since = checkpoint()
      wait(step * 10)
      set_peer("sql", :ok)
      expect mail_since(at_first) == ["ann: {moved} {id}", "ann: You're booked for request {id}"]
      expect not places_since(since).has("Courtroom 4")
      sent_before += places_since(at_first).count(place => place == "Courtroom 4")
      cancel_booking(court.sam, booking_id)
      _ = mail_since(since)
    }

    expect 0 < sent_before < rounds
  })
}
