// Booking an interpreter. The facts are read, judged and saved in one serializable transaction, so
// none of them can change in between.
import error
import json { Json }
import sql { Row }
import server/db { Tx }
import server/http { Created }
import server/row
import server/verbs { Verbs }
import ./access { Scheduler }
import ./approval { Approval, Denial, PassedOver }
import ./candidate { Tier }
import ./notices
import ./requests { Request }
import ./roster
import ./vacancy

pub fn add_routes(edit router: http.Router<Text>) {
  claim before http.Router.adds(_, route, _) { route.entry is :staff }

  router.with(roster.limits, group => group.change("POST /requests/:id/booking", book))
  router.change("POST /bookings/:id/cancel", cancel_booking)
  router.change("POST /requests/:id/cancel", cancel_request)
}

// ## Booking

data Choice is Json { interpreter_id: Text }
data Booked is Json, Row { id: Int, tier: Tier }

fn book(scheduler: Scheduler, edit tx: Tx, id: Int, choice: Choice) -> Created<Booked> {
  // What's saved was approved for this request and this choice, against the whole of its roster.
  claim before save(_, _, request, approved) {
    any vacancy.load(_, _, asked) returned open {
      asked == id
        and request == open.request
        and approved.interpreter_id == choice.interpreter_id
        and any approval.approve(chosen, everyone, assignment, rest) returned given {
          identical(given, approved)
            and identical((everyone, assignment, rest), (open.everyone, open.assignment, open.rest))
            and any person in everyone { identical(person, chosen) }
        }
    }
  }

  open = vacancy.load(edit tx, scheduler.staff, id)
  chosen = open.everyone.first_where(person => person.id == choice.interpreter_id)
    else fail error.conflict("They have no credential in that language.", code: "no_credential")

  approved = approval.approve(chosen, open.everyone, open.assignment, open.rest) catch denial {
    fail error_for(denial)
  }

  Created(save(edit tx, scheduler, open.request, approved))
}

fn error_for(denial: Denial) -> error.Error {
  match denial {
    :unavailable(obstacle) => error.conflict("They aren't available.", code: "{obstacle}")
    :has_refused => error.conflict("They have refused this request.", code: "has_refused")
    :higher_tier_available => error.conflict(
      "An available interpreter of a higher tier hasn't refused.",
      code: "higher_tier_available",
    )
    :higher_tier_free_for_rest => error.conflict(
      "An interpreter of a higher tier is free for the time that's left. Open a request for just that time.",
      code: "higher_tier_free_for_rest",
    )
  }
}

data PassedOverRow is Row { booking_id: Int, entry: PassedOver }

fn save(edit tx: Tx, scheduler: Scheduler, request: Request, approved: Approval) -> Booked {
  credential = approved.credential
  booked = row.required(tx.execute_one<Booked>("""
    insert into {access.bookings_to_add(approved)} (request_id, interpreter_id, tier, expires_on, days, booked_by)
    values ({request.id}, {approved.interpreter_id}, {credential.tier}, {credential.expires_on},
      {approved.days}::date[], {scheduler.staff.id})
    returning id, tier
    """))

  rows = approved.passed_over.map(entry => PassedOverRow { booking_id: booked.id, entry })
  _ = tx.insert_all(access.passed_over_to_add(approved), rows)
  notices.queue(edit tx, approved.interpreter_id, request.id, :booked(booked.id))
  booked
}

// ## Canceling

data Canceled is Row { request_id: Int, interpreter_id: Text }

// The request is open again, and the booking stays for the auditor.
fn cancel_booking(scheduler: Scheduler, edit tx: Tx, id: Int) {
  canceled = error.found(tx.execute_one<Canceled>("""
    update {access.bookings_to_cancel(scheduler)}
    set canceled_by = {scheduler.staff.id}, canceled_at = now() where id = {id}
    returning request_id, interpreter_id
    """))

  notices.queue(edit tx, canceled.interpreter_id, canceled.request_id, :canceled(id))
}

fn cancel_request(scheduler: Scheduler, edit tx: Tx, id: Int) {
  request = requests.find(edit tx, scheduler.staff, id)
  if request.status == :canceled { return }
  if request.booking_id is some(booking_id) { cancel_booking(scheduler, edit tx, booking_id) }
  tx.must_change("""
    update {access.requests_to_change(scheduler)}
    set canceled_by = {scheduler.staff.id}, canceled_at = now() where id = {id}
    """)
}
