// The lists of bookings that staff and auditors look through. reviews.stet explains one booking.
import json { Json }
import settings
import sql { Row }
import time { Date }
import zone { Zone }
import server/db { Page, Tx }
import server/http { Staff }
import server/owned
import server/verbs { Verbs }
import ./access
import ./calendar { Window }
import ./candidate { Tier }
import ./old_rows
import ./roster { BookedRow, HoursRow }

pub fn add_routes(edit router: http.Router<Text>) {
  claim before http.Router.adds(_, route, _) { route.entry is :staff }

  router.with(roster.limits, group => group.read("GET /bookings", list_bookings))
}

pub data Booking is Json, Row {
  id: Int,
  request_id: Int,
  interpreter_id: Text,
  interpreter_name: Text,
  tier: Tier,
  expires_on: Date,
  booked_by: Text,
  booked_at: Moment,
  canceled_by: Text?,
  canceled_at: Moment?,
}

pub fn all_bookings(staff: Staff<Text>) -> sql.Rows<Booking> {
  """
    select booking.id, request_id, interpreter_id, interpreter.name as interpreter_name, tier,
      expires_on, booker.name as booked_by, booked_at, canceler.name as canceled_by, canceled_at
    from {access.bookings(staff)}
    join {access.interpreters(staff)} on interpreter.id = booking.interpreter_id
    join {access.emails(staff)} booker on booker.id = booking.booked_by
    left join {access.emails(staff)} canceler on canceler.id = booking.canceled_by
    """
}

data Filter is http.Query {
  request_id: Int? = none,
  lower_tier: Bool = false,
  at_risk: Bool = false,
  busy_canceled: Bool = false,
}

fn list_bookings(staff: Staff<Text>, filter: Filter, paging: owned.Wanted<100>) -> Page<Booking> {
  var rows = all_bookings(staff)
  if filter.request_id is some(id) { rows = rows.where("request_id = {id}") }
  if filter.lower_tier { rows = rows.where("tier <> {Tier.certified}") }
  if filter.busy_canceled {
    rows = rows.where("id in (select id from {busy_canceled(staff)} doubtful)")
  }

  if not filter.at_risk { return db.page<Booking>(rows, "id desc", paging.page()) }

  db.snapshot(tx => {
    risky = at_risk(staff, find_outside_hours(edit tx, staff, rows))
    tx.page<Booking>(rows.where("id in (select id from {risky} risky)"), "id desc", paging.page())
  })
}

data BookingId is Row { id: Int }

// Those that passed someone over for a booking that's now canceled, and so may have been a dummy.
fn busy_canceled(staff: Staff<Text>) -> sql.Rows<BookingId> {
  """
    select booking_id as id from {access.passed_over(staff)}
    join {access.bookings(staff)} on booking.id = passed_over.busy_with
    where booking.canceled_at is not null
    """
}

// An interpreter may always record the truth, such as a credential that was revoked, and their
// bookings stand. These are the ones still to finish that staff should look at again.
fn at_risk(staff: Staff<Text>, outside_hours: [Int]) -> sql.Rows<BookingId> {
  """
    select booking.id from {access.bookings(staff)}
    join {access.requests(staff)} on request.id = booking.request_id
    join {access.interpreters(staff)} on interpreter.id = booking.interpreter_id
    where booking.canceled_at is null and request.ends_at > now()
      and (not interpreter.is_active
        or booking.id in (select unnest({outside_hours}::bigint[]))
        or 'refused' = (
          select answer from {access.answers(staff)} latest
          where latest.request_id = request.id and latest.interpreter_id = interpreter.id limit 1)
        or exists (
          select 1 from {access.blocked_dates(staff)}
          where blocked_date.interpreter_id = interpreter.id
            and blocked_date.day = any({old_rows.booking_days}))
        or not exists (
          select 1 from {access.credentials(staff)}
          where credential.interpreter_id = interpreter.id and credential.language = request.language
            and credential.tier = booking.tier and credential.expires_on >= all({old_rows.booking_days})))
    """
}

// Returns the ids of the live bookings whose interpreter's weekly hours don't cover what's still to
// come. That isn't asked in SQL, whose zones may differ from those that a booking is judged by.
fn find_outside_hours(edit tx: Tx, staff: Staff<Text>, among: sql.Rows<Booking>) -> List<Int> {
  (local, now) = (settings.Given<Zone>.get(), Clock.now())
  live = among.where("canceled_at is null")
  periods = tx.all<BookedRow>("""
    select booking_id, interpreter_id, starts_at, ends_at from {access.booked_time(staff, now)} booked
    where booking_id in (select id from {live} live)
    """)

  booked = Set.of(periods.map(found => copy found.interpreter_id)).keys()
  windows = tx.all<HoursRow>("""
    select interpreter_id, weekday, from_minute, until_minute from {access.hours(staff)}
    where interpreter_id = any({booked})
    """)

  var hours = Map<Text, List<Window>>()
  for found in windows {
    hours.get_or_insert(found.interpreter_id, []).push(found.window)
  }

  var ids = Set<Int>()
  for found in periods {
    theirs = hours.get_or_insert(found.interpreter_id, [])
    left = calendar.time_left([found.taken.period], now)
    if not left.all(part => calendar.covers_period(theirs, part, local)) {
      ids.add(found.taken.booking_id)
    }
  }

  ids.keys()
}
