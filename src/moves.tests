import server/scenarios { checkpoint }
import ./main { with_server }
import ./testing/account_calls { joined }
import ./testing/interpreter_calls { answer, own_offers }
import ./testing/mailbox { mail_since }
import ./testing/scenes { Court, hired, open_court, open_office }
import ./testing/staff_calls {
  booked, cancel_booking, cancel_request, log_lines, move_lines, move_to, offered, opened, outcome,
  place_in_review, place_of, places_in_review, post_booking, post_contact, put_place,
}
import ./testing/times { monday, on_monday_at }

with scenarios

test "an open request's new place shows at once, its answers stand, and nobody is mailed" {
  with_server(() => {
    (Court { sam, ann, cy, .. }, before) = (open_court(), checkpoint())
    _ = offered(sam, 1)
    answer(ann, 1, :refused)
    answer(cy, 1, :accepted)
    _ = mail_since(before)

    (log, since) = (log_lines(sam, 1), checkpoint())
    move_to(sam, 1, "Courtroom 7")
    expect place_of(sam, 1) == "Courtroom 7"
    expect sam.get("/requests").text_at("items.0.place") == "Courtroom 7"
    for person in [ann, cy] {
      expect person.client.get("/me/offers").text_at("items.0.place") == "Courtroom 7"
    }

    expect own_offers(ann) == "1 refused" and own_offers(cy) == "1 accepted"
    expect log_lines(sam, 1) == log and mail_since(since) == []
    refusal = post_booking(sam, 1, ann)
    expect refusal.status() == 409 and refusal.text_at("code") == "has_refused"
  })
}

test "a booked request keeps its booking, and no other request moves with it" {
  with_server(() => {
    Court { sam, ann, .. } = open_court()
    other = opened(sam)
    for id in [1, other] { expect outcome(sam, id, ann) == "certified" }
    move_to(sam, 1, "Courtroom 7")
    shown = sam.get("/requests/1")
    expect shown.text_at("status") == "booked" and shown.int_at("booking_id") == 1
    hers = ann.client.get("/me/bookings")
    expect hers.text_at("items.0.place") == "Courtroom 7"
    expect hers.text_at("items.1.place") == "Courtroom 4"
  })
}

test "a move needs a scheduler, a place that could be opened, and a request that isn't canceled" {
  with_server(() => {
    Court { admin, sam, ann, .. } = open_court()
    al = joined(admin, "al", :auditor).client
    for place in ["", " ", "x".repeat(501)] { expect put_place(sam, 1, place).status() == 400 }
    expect put_place(sam, 999, "Courtroom 7").status() == 404
    for client in [al, ann.client] { expect put_place(client, 1, "Courtroom 7").status() == 403 }
    move_to(admin, opened(sam), "é".repeat(500))

    cancel_request(sam, 1)
    for clock in ["08:30", "11:01"] {
      on_monday_at(clock)
      for place in ["Courtroom 7", "Courtroom 4"] {
        refusal = put_place(sam, 1, place)
        expect refusal.status() == 409 and refusal.text_at("code") == "not_open"
      }
    }

    expect place_of(sam, 1) == "Courtroom 4" and move_lines(al, 1) == []
  })
}

test "a request can be moved once it has begun, and until its last period is over" {
  with_server(() => {
    Court { sam, ann, .. } = open_court()
    if each(false, true) { expect outcome(sam, 1, ann) == "certified" }
    trial = opened(sam, [monday(), monday("14:00", "15:00")])
    on_monday_at("10:30")
    move_to(sam, 1, "Courtroom 7")

    on_monday_at("11:01")
    for place in ["Courtroom 9", "Courtroom 7"] {
      refusal = put_place(sam, 1, place)
      expect refusal.status() == 409 and refusal.text_at("code") == "ended"
    }

    expect place_of(sam, 1) == "Courtroom 7" and move_lines(sam, 1).size == 1
    move_to(sam, trial, "Courtroom 9")
  })
}

test "a booking's review keeps the place that it was made for, however the request moves later" {
  with_server(() => {
    Court { sam, ann, cy, .. } = open_court()
    _ = post_booking(sam, 1, ann)
    review = sam.get("/bookings/1").body
    for place in ["Courtroom 5", "Courtroom 6"] { move_to(sam, 1, place) }
    expect sam.get("/bookings/1").body == review
    cancel_booking(sam, 1)

    // The next two are canceled before the request moves again.
    move_to(sam, 1, "Courtroom 7")
    for person in [cy, ann] { cancel_booking(sam, booked(sam, 1, person)) }
    _ = post_booking(sam, opened(sam), cy)
    move_to(sam, 1, "Courtroom 8")
    _ = post_booking(sam, 1, cy)
    expect [1, 2, 3, 4, 5].map(id => place_in_review(sam, id))
      == ["Courtroom 4", "Courtroom 7", "Courtroom 7", "Courtroom 4", "Courtroom 8"]
  })
}

test "a review gives the place that was refused, whatever is moved or logged later" {
  with_server(() => {
    office = open_office()
    sam = office.scheduler
    (ann, bo, id) = (hired(office, "ann", :certified), hired(office, "bo", :screened), opened(sam))
    move_to(sam, id, "Far County Jail")
    _ = offered(sam, id)
    answer(ann, id, :refused)
    move_to(sam, id, "Courtroom 7")
    first = booked(sam, id, bo)
    expect places_in_review(sam, first) == "Courtroom 7, refused Far County Jail"

    move_to(sam, id, "Courtroom 9")
    _ = post_contact(sam, id, ann.id, :refused)
    cancel_booking(sam, first)
    second = booked(sam, id, bo)
    expect places_in_review(sam, first) == "Courtroom 7, refused Far County Jail"
    expect places_in_review(sam, second) == "Courtroom 9, refused Courtroom 9"
  })
}

test "staff read a request's moves, oldest first, with who made each and when" {
  with_server(() => {
    Court { admin, sam, ann, .. } = open_court()
    al = joined(admin, "al", :auditor).client
    expect move_lines(al, 1) == []
    move_to(sam, 1, "Courtroom 7")
    on_monday_at("08:10")
    move_to(sam, 1, "Courtroom 4")
    expect move_lines(al, 1) == [
      "Courtroom 4 > Courtroom 7 by sam@example.com",
      "Courtroom 7 > Courtroom 4 by sam@example.com",
    ]

    listed = al.get("/requests/1/moves")
    expect listed.text_at("items.0.moved_at").starts_with("2027-03-01T14:00:")
    expect listed.text_at("items.1.moved_at").starts_with("2027-03-01T14:10:")
    expect ann.client.get("/requests/1/moves").status() == 403
    expect al.get("/requests/999/moves").status() == 404
  })
}

test "the list has pages, has only that request's moves, and outlasts its cancellation" {
  with_server(() => {
    Court { admin, sam, .. } = open_court()
    move_to(sam, 1, "Ward 2")
    move_to(sam, opened(sam), "Ward 3")
    move_to(admin, 1, "ward 2")
    move_to(sam, 1, "ward 2")
    cancel_request(sam, 1)
    expect move_lines(sam, 1, "limit=1") == ["Courtroom 4 > Ward 2 by sam@example.com"]
    next = sam.get("/requests/1/moves?limit=1").text_at("next")
    expect move_lines(sam, 1, "after={next}") == ["Ward 2 > ward 2 by admin@example.com"]
  })
}
