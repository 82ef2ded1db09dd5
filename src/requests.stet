// Staff open a request for a language, a place and a time.
import error
import format
import json { Json }
import settings
import sql { Row }
import time { Date }
import zone { Zone }
import server/db { Page, Tx }
import server/http { Created, Staff }
import server/owned
import server/row
import server/verbs { Verbs }
import ./access { PeriodRow, Scheduler }
import ./calendar { Assignment, Period, is_during }
import ./languages

pub fn add_routes(edit router: http.Router<Text>) {
  claim before http.Router.adds(_, route, _) { route.entry is :staff }

  router.change("POST /requests", open_request)
  router.read("GET /requests", list_requests)
  router.query("GET /requests/:id", show_request)
}

pub data Added is Json, Row { id: Int }

// ## Opening one

pub type Place = Text
  where not it.is_blank() and it.char_count() <= 500, "must have 1 to 500 characters"

type Periods = List<Period> where 1 <= it.size <= 100, "must have 1 to 100 items"

data NewRequest is Json { language: Text, place: Place, periods: Periods }

fn open_request(scheduler: Scheduler, edit tx: Tx, new: NewRequest) -> Created<Added> {
  periods = new.periods.sorted_by(period => period.starts_at)
  check_periods(periods, Clock.now())
  languages.check_is_listed(edit tx, new.language)

  (starts_at, ends_at) = (periods[0].starts_at, periods[periods.size - 1].ends_at)
  days = assignment_of(periods).days()
  added = row.required(tx.execute_one<Added>("""
    insert into {access.requests_to_change(scheduler)} (language, place, starts_at, ends_at, days, opened_by)
    values ({new.language}, {new.place}, {starts_at}, {ends_at}, {days}::date[], {scheduler.staff.id})
    returning id
    """))

  rows = periods.map(period => PeriodRow { request_id: added.id, period })
  _ = tx.insert_all(access.periods_to_add(scheduler), rows)
  Created(added)
}

// Takes them in the order that they start. An urgent request may already have begun.
fn check_periods(periods: Periods, now: Moment) {
  for at in 1..periods.size {
    error.check(periods[at - 1].ends_at <= periods[at].starts_at, "The periods overlap.")
  }

  (starts_at, ends_at) = (periods[0].starts_at, periods[periods.size - 1].ends_at)
  error.check(ends_at > now, "That time has passed.")
  error.check(ends_at - starts_at <= 24h * 366, "A request may span at most 366 days.")

  // Dates end with 9999, and the local day may be ahead of UTC's.
  error.check(time.date(ends_at).year < 9999, "That's too far ahead.")
}

fn assignment_of(periods: [Period]) -> Assignment {
  claim result.periods == periods

  Assignment(periods, settings.Given<Zone>.get())
}

// ## Reading them

pub type Status = open | booked | canceled
pub Status is Json
pub Status is Row

pub data Request is Json, Row {
  id: Int,
  language: Text,
  place: Text,
  starts_at: Moment,
  ends_at: Moment,
  opened_by: Text,
  opened_at: Moment,
  status: Status,
  booking_id: Int?,
}

fn all_requests(staff: Staff<Text>) -> sql.Rows<Request> {
  """
    select request.id, language, place, starts_at, ends_at, opener.name as opened_by, opened_at,
      case when request.canceled_at is not null then 'canceled'
        when booking.id is not null then 'booked' else 'open' end as status,
      booking.id as booking_id
    from {access.requests(staff)}
    join {access.emails(staff)} opener on opener.id = request.opened_by
    left join {access.bookings(staff)} on booking.request_id = request.id and booking.canceled_at is null
    """
}

pub fn find(edit tx: Tx, staff: Staff<Text>, id: Int) -> Request {
  error.found(tx.find<Request>(all_requests(staff), id))
}

pub fn not_open() -> error.Error { error.conflict("That request isn't open.", code: "not_open") }
pub fn ended() -> error.Error { error.conflict("That time has passed.", code: "ended") }

pub fn load_assignment(edit tx: Tx, staff: Staff<Text>, request: Request) -> Assignment {
  assignment_of(load_periods(edit tx, staff, request))
}

pub fn load_periods(edit tx: Tx, staff: Staff<Text>, request: Request) -> List<Period> {
  tx.all<Period>("""
    select starts_at, ends_at from {access.periods(staff)}
    where request_id = {request.id} order by starts_at
    """)
}

// Returns what's still to come of an assignment, or none if it's over.
pub fn rest_of(assignment: Assignment, now: Moment) -> Assignment? {
  claim every moment: Moment {
    (result is some(rest) and is_during(rest.periods, moment))
      == (now <= moment and is_during(assignment.periods, moment))
  }

  periods = calendar.time_left(assignment.periods, now)
  if periods.is_empty() { none } else { assignment_of(periods) }
}

data Filter is http.Query { status: Status? = none, accepted: Bool = false }

fn list_requests(staff: Staff<Text>, filter: Filter, paging: owned.Wanted<100>) -> Page<Request> {
  var rows = all_requests(staff)
  if filter.status is some(status) { rows = rows.where("status = {status}") }
  if filter.accepted { rows = accepted_among(staff, rows) }
  db.page<Request>(rows, "id desc", paging.page())
}

// Those that are open and aren't over, and to which someone's answer is `accepted`. For speed, it
// only asks for the answers of those who have accepted at some time.
fn accepted_among(staff: Staff<Text>, rows: sql.Rows<Request>) -> sql.Rows<Request> {
  unfilled = rows.where("status = {Status.open} and ends_at > now()")
  rows.where("""
    id in (
      select given.request_id from {access.contacts(staff)} given
      where given.answer = 'accepted' and given.request_id in (select unfilled.id from {unfilled} unfilled)
      group by given.request_id, given.interpreter_id
      having 'accepted' = (
        select latest.answer from {access.answers(staff)} latest
        where latest.request_id = given.request_id and latest.interpreter_id = given.interpreter_id limit 1))
    """)
}

data Days is Row { days: List<Date> }
pub data Detail is Json { request: format.Flat<Request>, periods: List<Period>, last_day: Date }

// Auditors read this, so it has only what was saved. A zone's rules can change.
fn show_request(staff: Staff<Text>, edit tx: Tx, id: Int) -> Detail {
  request = find(edit tx, staff, id)
  periods = load_periods(edit tx, staff, request)
  days =
    row.required(tx.one<Days>("select days from {access.requests(staff)} where id = {id}")).days
  last_day = days.max() else panic("a request takes some of a day")
  Detail { request: format.Flat(request), periods, last_day }
}
