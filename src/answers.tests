import server/scenarios
import ./main { with_server }
import ./testing/interpreter_calls { answer, own_offers, post_answer, put_credential }
import ./testing/rules { broken_rule }
import ./testing/scenes { Court, open_court }
import ./testing/staff_calls {
  booked, cancel_booking, cancel_request, listed_bookings, listed_requests, log_lines, offered,
  opened, outcome, post_booking, post_contact,
}
import ./testing/times { monday, on_monday_at, tuesday }

with scenarios

test "someone with neither an offer nor the live booking can't tell that a request exists" {
  with_server(() => {
    Court { sam, ann, bo, cy, .. } = open_court()
    _ = offered(sam, 1)
    _ = post_contact(sam, 1, bo.id, :no_answer)
    expect own_offers(bo) == ""

    (taken, given_up) = (opened(sam), opened(sam))
    _ = post_booking(sam, taken, cy)
    cancel_booking(sam, booked(sam, given_up, ann))
    missing = post_answer(bo, 999, :accepted)
    for (person, id) in [(bo, 1), (ann, taken), (ann, given_up)] {
      reply = post_answer(person, id, :accepted)
      expect reply.status() == 404 and reply.body == missing.body
    }

    expect own_offers(ann) == "1 no_answer"
  })
}

test "refusals in the portal let a lower tier be offered and booked, and the auditor sees whose" {
  with_server(() => {
    Court { sam, ann, bo, cy, .. } = open_court()
    _ = offered(sam, 1)
    expect post_answer(ann, 1, :refused, "at the dentist").status() == 204
    on_monday_at("08:59")
    expect offered(sam, 1) == []
    on_monday_at("09:01")
    expect offered(sam, 1) == [cy.id] and own_offers(cy) == "1 no_answer"
    answer(cy, 1, :refused)
    expect offered(sam, 1) == [bo.id]
    answer(bo, 1, :accepted)
    expect sam.get("/requests/1").text_at("status") == "open"
    expect listed_requests(sam, "accepted=true") == [1]

    review = sam.get("/bookings/{booked(sam, 1, bo)}")
    expect listed_requests(sam, "accepted=true") == []
    expect review.text_at("passed_over.0.refusal.note") == "at the dentist"
    for at, name in ["ann", "cy"] {
      expect review.text_at("passed_over.{at}.refusal.method") == "portal"
      expect review.text_at("passed_over.{at}.refusal.logged_by") == "{name}@example.com"
    }
  })
}

test "a call overrides an answer in the portal, but staff can't pass it off as one" {
  with_server(() => {
    Court { sam, ann, bo, cy, .. } = open_court()
    _ = offered(sam, 1)
    for person in [ann, cy] { answer(person, 1, :refused) }
    _ = offered(sam, 1)
    for person in [bo, ann] { answer(person, 1, :accepted) }
    expect outcome(sam, 1, bo) == "higher_tier_available"

    forged =
      json.object().put("interpreter_id", ann.id).put("method", "portal").put("answer", "refused")
    expect sam.post("/requests/1/contacts", forged.finish()).status() == 400
    expect sam.post("/me/requests/1/answer", `{"answer":"refused"}`).status() == 403
    expect post_contact(sam, 1, ann.id, :refused).status() == 201
    expect own_offers(ann) == "1 refused" and not ann.client.get("/me/offers").contains("by phone")

    review = sam.get("/bookings/{booked(sam, 1, bo)}")
    expect review.text_at("passed_over.0.refusal.method") == "call"
    expect review.text_at("passed_over.0.refusal.logged_by") == "sam@example.com"
  })
}

test "accepting holds no time, and a request leaves the others' offers while it's booked" {
  with_server(() => {
    Court { sam, ann, cy, .. } = open_court()
    for id in [1, opened(sam, [monday()])] {
      _ = offered(sam, id)
      answer(ann, id, :accepted)
    }

    booking_id = booked(sam, 1, ann)
    expect outcome(sam, 2, ann) == "already_booked"
    expect own_offers(cy) == "2 no_answer" and own_offers(ann) == "2 accepted"
    log = log_lines(sam, 1)
    expect post_answer(cy, 1, :accepted).text_at("code") == "not_open" and log_lines(sam, 1) == log
    cancel_booking(sam, booking_id)
    expect own_offers(cy) == "1 no_answer, 2 no_answer"
  })
}

test "a request that's booked, canceled or over gives one and the same refusal" {
  with_server(() => {
    Court { sam, ann, cy, .. } = open_court()
    (filled, canceled) = (opened(sam), opened(sam))
    for id in [1, filled, canceled] { _ = offered(sam, id) }
    _ = post_booking(sam, filled, ann)
    cancel_request(sam, canceled)
    on_monday_at("10:59")
    answer(cy, 1, :accepted)
    expect own_offers(cy) == "1 accepted"
    on_monday_at("11:00")
    expect own_offers(cy) == ""

    replies = [1, filled, canceled].map(id => post_answer(cy, id, :refused))
    expect replies.all(reply => reply.status() == 409 and reply.body == replies[0].body)
    expect replies[0].text_at("code") == "not_open"
  })
}

test "whoever is booked may withdraw, and take that back, until the request is over" {
  with_server(() => {
    Court { sam, ann, .. } = open_court()
    booking_id = booked(sam, 1, ann)
    answer(ann, 1, :refused)
    expect listed_bookings(sam, "at_risk=true") == [booking_id]
    on_monday_at("10:59")
    answer(ann, 1, :accepted)
    expect listed_bookings(sam, "at_risk=true") == [] and own_offers(ann) == ""
    on_monday_at("11:01")
    expect post_answer(ann, 1, :refused).text_at("code") == "not_open"
  })
}

test "an offer to a lower tier doesn't let it be booked past someone who has become available" {
  with_server(() => {
    Court { sam, ann, bo, cy, .. } = open_court()
    _ = ann.client.put("/me/blocked_dates/2027-03-01", "")
    _ = put_credential(cy, :certified, "2027-02-28")
    expect offered(sam, 1) == [bo.id]
    _ = ann.client.delete("/me/blocked_dates/2027-03-01")
    answer(bo, 1, :accepted)
    expect outcome(sam, 1, bo) == "higher_tier_available" and offered(sam, 1) == [ann.id]
  })
}

test "offers are paged by start and then id, each with its own periods and nothing else" {
  with_server(() => {
    Court { sam, ann, .. } = open_court()
    trial = [tuesday(), monday("09:00", "09:30")]
    for id in [opened(sam), opened(sam, trial), opened(sam, [monday()]), 1] { _ = offered(sam, id) }

    first = ann.client.get("/me/offers?limit=2")
    expect first.json_at("items.0")
      == `{"request_id":3,"language":"es","place":"Courtroom 4","periods":[`
        + `{"starts_at":"2027-03-01T15:00:00.000Z","ends_at":"2027-03-01T15:30:00.000Z"},`
        + `{"starts_at":"2027-03-02T16:00:00.000Z","ends_at":"2027-03-02T18:00:00.000Z"}],`
        + `"answer":"no_answer"}`
    expect first.int_at("items.1.request_id") == 1 and first.int_at("items.1.periods.size") == 1
    expect own_offers(ann, "after={first.text_at("next")}") == "4 no_answer, 2 no_answer"
  })
}

test "an answer is accepted or refused, with a note that the log can hold" {
  with_server(() => {
    Court { sam, ann, .. } = open_court()
    _ = offered(sam, 1)
    expect post_answer(ann, 1, :no_answer).status() == 400
    expect post_answer(ann, 1, :refused, "é".repeat(2001)).status() == 400
    expect post_answer(ann, 1, :refused, "é".repeat(2000)).status() == 204
    expect log_lines(sam, 1)[2..] == ["ann portal refused ann@example.com"]
  })
}

test "the database takes an answer in the portal only in its giver's name, and keeps it" {
  with_server(() => {
    Court { ann, cy, .. } = open_court()
    attempts = [(cy, Answer.refused), (ann, Answer.no_answer), (ann, Answer.refused)]
    broken = attempts.map(
      ((logger, given)) => broken_rule("""
        insert into contact (request_id, interpreter_id, method, answer, note, logged_by)
        values (1, {ann.id}, 'portal', {given}, '', {logger.id})
        """)
        else "saved"
    )

    expect broken == ["constraint", "constraint", "saved"]
    expect broken_rule("update contact set answer = 'accepted'") == "contact_is_final"
  })
}
