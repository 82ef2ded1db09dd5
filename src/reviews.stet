// A booking's review tells an auditor why a lower tier was used. It has to show things as they were
// when the booking was made, so each part comes from a record that can't change:
// - Who was passed over, and why, was saved with the booking. So were its days.
// - A refusal is an entry in the log of contacts, and has the place where the request then was.
// - The booking's place is the one that the request's next move left.
// old_rows.stet makes up for what earlier releases didn't save.
import error
import format
import json { Json }
import sql { Row }
import time { Date }
import server/db { Tx }
import server/http { Staff }
import server/row
import server/verbs { Verbs }
import ./access
import ./approval { PassedOver, Reason }
import ./audit { Booking }
import ./candidate { Tier }
import ./contacts { Entry }
import ./old_rows
import ./requests { Request }
import ./roster

pub fn add_routes(edit router: http.Router<Text>) {
  claim before http.Router.adds(_, route, _) { route.entry is :staff }

  router.with(roster.limits, group => group.query("GET /bookings/:id", review_booking))
}

// If `passed_over` is empty, nobody had a higher credential on file.
data Review is Json {
  booking: format.Flat<Booking>,
  request: requests.Detail,
  passed_over: List<Explanation>,
}

fn review_booking(staff: Staff<Text>, edit tx: Tx, id: Int) -> Review {
  booking = error.found(tx.find<Booking>(audit.all_bookings(staff), id))
  request = requests.find(edit tx, staff, booking.request_id)
  Review {
    booking: format.Flat(booking),
    request: request_as_booked(edit tx, staff, request, id),
    passed_over: explain_passed_over(edit tx, staff, request, id),
  }
}

// ## The request

fn request_as_booked(
  edit tx: Tx,
  staff: Staff<Text>,
  request: Request,
  booking_id: Int,
) -> requests.Detail {
  place_before_next_move = tx.one<Text>("""
    select from_place from {access.moves(staff)}
    where request_id = {request.id} and last_booking_id >= {booking_id} order by id limit 1
    """)

  last_day = row.required(tx.one<Date>("""
    select max(day) from {access.bookings(staff)}
    join {access.requests(staff)} on request.id = booking.request_id
    cross join unnest({old_rows.booking_days}) day
    where booking.id = {booking_id} group by booking.id
    """))

  requests.Detail {
    request: format.Flat(Request { ..request, place: place_before_next_move else request.place }),
    periods: requests.load_periods(edit tx, staff, request),
    last_day,
  }
}

// ## Those who were passed over

data NamedRow is Row { entry: PassedOver, name: Text }

data Explanation is Json {
  interpreter_id: Text,
  interpreter_name: Text,
  tier: Tier,
  expires_on: Date,
  reason: Reason,
  refusal: Entry?,
  refused_place: Text?,
  own_acceptance: Entry?,
  busy_with: Int?,
}

fn explain_passed_over(
  edit tx: Tx,
  staff: Staff<Text>,
  request: Request,
  booking_id: Int,
) -> List<Explanation> {
  rows = tx.all<NamedRow>("""
    select interpreter_id, tier, expires_on, reason, refusal_id, busy_with, name
    from {access.passed_over(staff)}
    join {access.interpreters(staff)} on interpreter.id = passed_over.interpreter_id
    where booking_id = {booking_id} order by name, interpreter_id
    """)

  refusal_ids = rows.filter_map(found => found.entry.refusal_id)
  var refusals = load_refusals(edit tx, staff, request, refusal_ids)
  rows.map(found => {
    refusal = found.entry.refusal_id.map(id => take_out(edit refusals, id))
    Explanation {
      interpreter_id: found.entry.interpreter_id,
      interpreter_name: found.name,
      tier: found.entry.tier,
      expires_on: found.entry.expires_on,
      reason: found.entry.reason,
      refusal: refusal?.entry,
      refused_place: refusal?.place,
      own_acceptance: refusal?.own_acceptance,
      busy_with: found.entry.busy_with,
    }
  })
}

// ## Their refusals

// `own_acceptance` is their last answer in the portal up to the refusal, if it was yes. A refusal
// that's cited was their latest answer, so no other came between it and the booking.
data Refusal { entry: Entry, place: Text, own_acceptance: Entry? }

data RefusalRow is Row { id: Int, place: Text?, own_acceptance_id: Int? }

// Takes refusals that one of the request's bookings cites, and returns each by its id.
fn load_refusals(
  edit tx: Tx,
  staff: Staff<Text>,
  request: Request,
  ids: [Int],
) -> Map<Int, Refusal> {
  rows = tx.all<RefusalRow>("""
    select refusal.id, refusal.place,
      case when max(own.id) = max(own.id) filter (where own.answer = 'accepted') then max(own.id) end
        as own_acceptance_id
    from {access.contacts(staff)} refusal
    left join {access.contacts(staff)} own on own.request_id = {request.id} and own.method = 'portal'
      and own.interpreter_id = refusal.interpreter_id and own.id <= refusal.id
    where refusal.id = any({ids}) group by refusal.id, refusal.place
    """)

  entry_ids = ids + rows.filter_map(found => found.own_acceptance_id)
  var entries = contacts.load_entries(edit tx, staff, request.id, entry_ids)

  unplaced_ids = rows.filter(found => found.place is none).map(found => found.id)
  old_places = old_rows.find_places_refused(edit tx, staff, request, unplaced_ids)

  Map.of(rows, found => {
    refusal = Refusal {
      entry: take_out(edit entries, found.id),
      place: found.place else old_places[found.id],
      own_acceptance: found.own_acceptance_id.map(id => take_out(edit entries, id)),
    }

    (found.id, refusal)
  })
}

// A review may hold thousands of long notes, so they're moved and not copied.
fn take_out<T>(edit loaded: Map<Int, T>, id: Int) -> T {
  loaded.swap_remove(id) else panic("each was loaded, and is about just one person")
}
