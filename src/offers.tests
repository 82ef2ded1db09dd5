import server/scenarios { move_clock }
import ./candidate
import ./main { with_server }
import ./testing/account_calls { disable, joined }
import ./testing/interpreter_calls { put_credential, put_daily_hours }
import ./testing/rules { broken_rule }
import ./testing/scenes { Court, open_court }
import ./testing/staff_calls {
  cancel_request, log_lines, offered, opened, outcome, post_booking, post_contact, post_offers,
}
import ./testing/times { monday, on_monday_at }

with scenarios

test "an offer reaches the highest tier, and is logged as silence, which is no refusal" {
  with_server(() => {
    Court { sam, ann, bo, cy, .. } = open_court()
    expect offered(sam, 1) == [ann.id, cy.id]
    expect log_lines(sam, 1)
      == ["ann offer no_answer sam@example.com", "cy offer no_answer sam@example.com"]

    listed = sam.get("/requests/1/available")
    for entry in ["certified.0", "certified.1", "registered.0"] {
      expect listed.text_at("{entry}.answer") == "no_answer"
      expect listed.json_at(entry).contains("last_contact_at") == (entry != "registered.0")
    }

    expect outcome(sam, 1, bo) == "higher_tier_available"
    expect offered(sam, 1) == []
  })
}

test "someone is offered a request again after an hour, unless they've accepted" {
  with_server(() => {
    Court { sam, ann, bo, cy, .. } = open_court()

    // Neither a call nor an offer of another request starts the hour.
    _ = post_contact(sam, 1, cy.id, :no_answer)
    expect offered(sam, opened(sam)) == [ann.id, cy.id]
    expect offered(sam, 1) == [ann.id, cy.id]
    _ = post_contact(sam, 1, ann.id, :accepted)
    _ = post_contact(sam, 1, cy.id, :no_answer)
    move_clock(1h - 1s)
    expect offered(sam, 1) == []
    move_clock(1s)
    expect offered(sam, 1) == [cy.id]
    expect offered(sam, 1) == []

    // Ann's acceptance still keeps Bo from being booked, and so from being offered it.
    _ = post_contact(sam, 1, cy.id, :refused)
    expect offered(sam, 1) == []
    _ = post_contact(sam, 1, ann.id, :refused)
    expect offered(sam, 1) == [bo.id]
  })
}

test "an offer that's logged in the future still counts as recent" {
  contact = candidate.Contact {
    id: 1,
    method: :offer,
    answer: :no_answer,
    logged_at: Moment.epoch() + 24h,
  }

  expect not is_due_offer(Candidate { id: "ann", contacts: [contact] }, Moment.epoch())
}

test "a request that has begun isn't offered past someone who's free for the rest" {
  with_server(() => {
    Court { admin, sam, ann, bo, cy } = open_court()
    on_monday_at("08:30")
    id = opened(sam, [monday("07:00", "12:00")])
    _ = put_daily_hours(ann, "08:00", "24:00")
    disable(admin, cy.id)
    expect offered(sam, id) == []
    _ = post_contact(sam, id, ann.id, :refused)
    expect offered(sam, id) == [bo.id]
  })
}

test "someone whose top credential lapses is offered a request with their next tier" {
  with_server(() => {
    Court { sam, ann, bo, cy, .. } = open_court()
    _ = put_credential(ann, :certified, "2027-02-28")
    _ = put_credential(ann, :registered, "2027-03-01")
    expect offered(sam, 1) == [cy.id]
    _ = post_contact(sam, 1, cy.id, :refused)
    expect offered(sam, 1) == [ann.id, bo.id]
  })
}

test "only a scheduler offers a request, and gets the refusal that booking it would" {
  with_server(() => {
    Court { admin, sam, ann, cy, .. } = open_court()
    expect post_offers(joined(admin, "al", :auditor).client, 1).status() == 403
    expect post_offers(ann.client, 1).status() == 403

    (booked, canceled) = (opened(sam, [monday()]), opened(sam))
    _ = post_booking(sam, booked, cy)
    cancel_request(sam, canceled)
    on_monday_at("11:00")
    for (id, code) in [(1, "ended"), (booked, "not_open"), (canceled, "not_open")] {
      reply = post_offers(sam, id)
      expect reply.status() == 409 and reply.text_at("code") == code
      expect log_lines(sam, id) == [] and outcome(sam, id, ann) == code
    }

    expect post_offers(sam, 999).status() == 404
  })
}

test "staff can't log an offer by hand, and the database refuses one that has an answer" {
  with_server(() => {
    Court { sam, ann, .. } = open_court()
    for answer in Answer.all {
      body =
        json.object().put("interpreter_id", ann.id).put("method", "offer").put("answer", answer)
      expect sam.post("/requests/1/contacts", body.finish()).status() == 400

      broken = broken_rule("""
        insert into contact (request_id, interpreter_id, method, answer, note, logged_by)
        select id, {ann.id}, 'offer', {answer}, '', opened_by from request
        """)
      expect (broken else "") == if answer == :no_answer { "" } else { "constraint" }
    }
  })
}
