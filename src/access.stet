// Who is calling, and which rows they may reach. A statement takes each table from one of these
// functions, so a handler can't forget whose the rows are.

import error
import json { Json }
import sql { Row }
import server/http { SignedIn, Staff }
import server/members
import server/members_sql
import server/tables
import server/verbs { NoDatabase }
import ./approval { Approval }
import ./calendar { Period }
import ./candidate { Answer }

// ## Callers

// The library saves a role as its rank, so never renumber one. The gaps are for later roles.
pub table Role | rank: Int {
  interpreter  | 10
  auditor      | 20
  scheduler    | 30
  admin        | 40
}

pub Role is Json

// The admin who comes from the settings outranks the other admins, and so can disable them.
pub const first_admin_rank = Role.admin.rank + 1

pub fn role_with_rank(rank: Int) -> Role {
  Role.all.last_where(role => role.rank <= rank) else panic("every account is given a role")
}

// Staff outrank an interpreter, but have no availability or credentials of their own.
pub check Interpreter { caller: SignedIn<Text> }

pub Interpreter is verbs.Caller<Text> {
  checks = ["interpreter"]
  fn admit(take by: SignedIn<Text>, _given: (), edit _tx: NoDatabase) -> Interpreter {
    if by.role != Role.interpreter.rank { fail error.forbidden() }
    Interpreter { caller: by }
  }
}

pub fn Interpreter.id(self) -> Text { copy @caller.id }

// A route that takes the library's `Staff` is open to auditors too, so it only reads.
pub check Scheduler { pub readonly staff: Staff<Text> }

pub Scheduler is verbs.Caller<Text> {
  checks = ["scheduler"]
  role = Role.scheduler.rank
  fn admit(take by: Staff<Text>, _given: (), edit _tx: NoDatabase) -> Scheduler {
    Scheduler { staff: by }
  }
}

pub check Admin { pub readonly staff: Staff<Text> }

pub Admin is verbs.Caller<Text> {
  checks = ["admin"]
  role = Role.admin.rank
  fn admit(take by: Staff<Text>, _given: (), edit _tx: NoDatabase) -> Admin { Admin { staff: by } }
}

// It covers the accounts of a lower rank.
pub fn Admin.permission(self) -> members.Permission { members.as_staff(@staff) }

// Each account's id, with its address as `name`.
pub fn emails(_staff: Staff<Text>) -> sql.Rows<members_sql.MemberName> {
  members_sql.member_names()
}

pub type FirstAdmins {}
FirstAdmins is tables.Shared { name = "first_admin" }

// It has no caller, and is only for the start that adds one.
pub fn first_admins() -> sql.Writable<FirstAdmins, sql.Everyone> { FirstAdmins.rows() }

// ## Languages

pub type Languages {}
pub data Language is Json, Row { code: Text, name: Text }

Languages is tables.Unowned {
  name = "language"
  Public = Language
}

pub fn languages() -> sql.Rows<Language> { Languages.readable() }

pub fn languages_to_manage(admin: Admin) -> sql.Writable<Languages, sql.Everyone> {
  Languages.whole().for_staff(admin.staff)
}

// ## An interpreter's own rows
// Staff read everyone's, to see who is available.

pub type Interpreters {}

Interpreters is tables.OfMember {
  name = "interpreter"
  member_column = "id"
}

pub fn interpreters(staff: Staff<Text>) -> sql.Rows<Interpreters> {
  Interpreters.whole().for_staff(staff).read_only()
}

pub fn own_profile(me: Interpreter) -> sql.Writable<Interpreters> {
  Interpreters.writable(me.caller.owner())
}

pub fn interpreters_to_manage(admin: Admin) -> sql.Writable<Interpreters, sql.Everyone> {
  Interpreters.whole().for_staff(admin.staff)
}

pub type Credentials {}

Credentials is tables.OfMember {
  name = "credential"
  member_column = "interpreter_id"
}

pub fn credentials(staff: Staff<Text>) -> sql.Rows<Credentials> {
  Credentials.whole().for_staff(staff).read_only()
}

pub fn own_credentials(me: Interpreter) -> sql.Writable<Credentials> {
  Credentials.writable(me.caller.owner())
}

// Every active interpreter's, with no caller. package.stet lets only reminders.stet call this.
pub fn credentials_to_remind() -> sql.Rows<Credentials> {
  active = Interpreters.whole().shared().read_only().where("is_active")
  credentials_to_mark()
    .where("credential.interpreter_id in (select interpreter.id from {active})")
    .read_only()
}

// Everyone's, for saving when they were last reminded. It too is only for reminders.stet.
pub fn credentials_to_mark() -> sql.Writable<Credentials, sql.Everyone> {
  Credentials.whole().shared()
}

pub type WeeklyHours {}

WeeklyHours is tables.OfMember {
  name = "weekly_hours"
  member_column = "interpreter_id"
}

pub fn hours(staff: Staff<Text>) -> sql.Rows<WeeklyHours> {
  WeeklyHours.whole().for_staff(staff).read_only()
}

pub fn own_hours(me: Interpreter) -> sql.Writable<WeeklyHours> {
  WeeklyHours.writable(me.caller.owner())
}

pub type BlockedDates {}

BlockedDates is tables.OfMember {
  name = "blocked_date"
  member_column = "interpreter_id"
}

pub fn blocked_dates(staff: Staff<Text>) -> sql.Rows<BlockedDates> {
  BlockedDates.whole().for_staff(staff).read_only()
}

pub fn own_blocked_dates(me: Interpreter) -> sql.Writable<BlockedDates> {
  BlockedDates.writable(me.caller.owner())
}

// ## The office's rows
// All staff read these. Schedulers write them, except that an interpreter adds their own answers to
// the log of contacts. An interpreter reads just the parts that the `own_` functions select.

pub type Requests {}

Requests is tables.Shared {
  name = "request"
  fixed = ["language", "starts_at", "ends_at", "days"]
}

pub fn requests(_staff: Staff<Text>) -> sql.Rows<Requests> { Requests.rows().read_only() }

pub fn requests_to_change(_scheduler: Scheduler) -> sql.Writable<Requests, sql.Everyone> {
  Requests.rows()
}

pub type Periods {}

Periods is tables.Shared {
  name = "period"
  fixed = ["request_id", "starts_at", "ends_at"]
}

pub data PeriodRow is Row { request_id: Int, period: Period }

pub fn periods(_staff: Staff<Text>) -> sql.Rows<Periods> { Periods.rows().read_only() }

pub fn periods_to_add(_scheduler: Scheduler) -> sql.Writable<Periods, sql.Everyone> {
  Periods.rows()
}

pub type Moves {}
Moves is tables.Shared { name = "move" }

pub fn moves(_staff: Staff<Text>) -> sql.Rows<Moves> { Moves.rows().read_only() }

pub fn moves_to_add(scheduler: Scheduler) -> sql.Writable<Moves, sql.Everyone> {
  Moves.rows().restrict_to("moved_by = {scheduler.staff.id}")
}

pub type Contacts {}
Contacts is tables.Shared { name = "contact" }

pub fn contacts(_staff: Staff<Text>) -> sql.Rows<Contacts> { Contacts.rows().read_only() }

pub fn contacts_to_add(scheduler: Scheduler) -> sql.Writable<Contacts, sql.Everyone> {
  Contacts.rows().restrict_to("method in ('call', 'message') and logged_by = {scheduler.staff.id}")
}

pub fn offers_to_add(scheduler: Scheduler) -> sql.Writable<Contacts, sql.Everyone> {
  Contacts.rows().restrict_to("method = 'offer' and logged_by = {scheduler.staff.id}")
}

pub data LatestAnswer is Row { request_id: Int, interpreter_id: Text, answer: Answer }

// Someone's answer to a request is their latest `accepted` or `refused`, and they have no row if
// they've given neither. Every statement gets that from here, and `Candidate.answer` is the same
// rule in the code that's proved. A log can be long, so ask about one person and request at a
// time, and add `limit 1` to stop Postgres at the first row.
fn answers_in(log: sql.Rows<Contacts>) -> sql.Rows<LatestAnswer> {
  """
    select distinct on (request_id, interpreter_id) request_id, interpreter_id, answer from {log}
    where answer <> 'no_answer' order by request_id desc, interpreter_id desc, id desc
    """
}

pub fn answers(staff: Staff<Text>) -> sql.Rows<LatestAnswer> { answers_in(contacts(staff)) }

pub type Bookings {}
Bookings is tables.Shared { name = "booking" }

pub fn bookings(_staff: Staff<Text>) -> sql.Rows<Bookings> { Bookings.rows().read_only() }

// The only booking that can be added is the one that was approved.
pub fn bookings_to_add(approved: Approval) -> sql.Writable<Bookings, sql.Everyone> {
  Bookings.rows()
    .restrict_to("interpreter_id = {approved.interpreter_id} and tier = {approved.credential.tier}")
}

pub fn bookings_to_cancel(_scheduler: Scheduler) -> sql.Writable<Bookings, sql.Everyone> {
  Bookings.rows()
    .where("canceled_at is null")
    .restrict_to("true", after_write: "canceled_at is not null")
}

pub data BookedPeriod is Json, Row {
  request_id: Int,
  language: Text,
  place: Text,
  starts_at: Moment,
  ends_at: Moment,
}

// Where and when an interpreter is booked.
pub fn own_booked_periods(me: Interpreter) -> sql.Rows<BookedPeriod> {
  """
    select booking.request_id, language, place, period.starts_at, period.ends_at
    from {Bookings.rows()}
    join {Requests.rows()} on request.id = booking.request_id
    join {Periods.rows()} on period.request_id = booking.request_id
    where interpreter_id = {me.caller.id} and booking.canceled_at is null
    """
}

pub data BookedTime is Row {
  booking_id: Int,
  interpreter_id: Text,
  request_id: Int,
  starts_at: Moment,
  ends_at: Moment,
}

// The periods that count as booked, and end after `since`. A canceled booking keeps the part that
// lay before its cancellation, since that was worked.
fn all_booked_time(since: Moment) -> sql.Rows<BookedTime> {
  """
    select booking.id as booking_id, interpreter_id, booking.request_id, starts_at,
      least(ends_at, canceled_at) as ends_at
    from {Bookings.rows()}
    join {Periods.rows()} on period.request_id = booking.request_id
    where period.ends_at > {since} and (canceled_at is null or canceled_at > greatest(starts_at, {since}))
    """
}

pub fn booked_time(_staff: Staff<Text>, since: Moment) -> sql.Rows<BookedTime> {
  all_booked_time(since)
}

pub fn own_booked_time(me: Interpreter, since: Moment) -> sql.Rows<BookedTime> {
  all_booked_time(since).where("interpreter_id = {me.caller.id}")
}

pub type PassedOver {}
PassedOver is tables.Shared { name = "passed_over" }

pub fn passed_over(_staff: Staff<Text>) -> sql.Rows<PassedOver> { PassedOver.rows().read_only() }

pub fn passed_over_to_add(_approved: Approval) -> sql.Writable<PassedOver, sql.Everyone> {
  PassedOver.rows()
}

// ## The requests that an interpreter was offered, or is booked for
// These have nothing of who else was asked or booked, and no note.

pub data OwnRequest is Row {
  id: Int,
  language: Text,
  place: Text,
  starts_at: Moment,
  ends_at: Moment,
  is_open: Bool,
  booking_id: Int?,  // the live booking, if it's theirs
  booked_by: Text?,
  answer: Answer,
}

pub fn own_requests(me: Interpreter) -> sql.Rows<OwnRequest> {
  theirs = Contacts.rows().where("interpreter_id = {me.caller.id}").read_only()
  live = Bookings.rows().where("canceled_at is null").read_only()
  """
    select request.id, language, place, starts_at, ends_at,
      request.canceled_at is null and booking.id is null as is_open,
      case when booking.interpreter_id = {me.caller.id} then booking.id end as booking_id,
      case when booking.interpreter_id = {me.caller.id} then booked_by end as booked_by,
      coalesce(
        (select answer from {answers_in(theirs)} latest where latest.request_id = request.id limit 1),
        'no_answer') as answer
    from {Requests.rows()}
    left join {live} on booking.request_id = request.id
    where request.id in (
      select request_id from {theirs} where method = 'offer'
      union all select request_id from {live} where interpreter_id = {me.caller.id})
    """
}

pub fn own_periods(me: Interpreter) -> sql.Rows<PeriodRow> {
  """
    select request_id, starts_at, ends_at from {Periods.rows()}
    where request_id in (select id from {own_requests(me)} own)
    """
}

pub fn own_answers_to_add(me: Interpreter) -> sql.Writable<Contacts, sql.Everyone> {
  Contacts.rows().restrict_to(
    "method = 'portal' and interpreter_id = {me.caller.id} and logged_by = {me.caller.id}"
  )
}

// ## What mail is written from
// These have no caller, and package.stet keeps them to the modules that send notices.

pub fn requests_to_mail() -> sql.Rows<Requests> { Requests.rows().read_only() }
pub fn periods_to_mail() -> sql.Rows<Periods> { Periods.rows().read_only() }
pub fn bookings_to_mail() -> sql.Rows<Bookings> { Bookings.rows().read_only() }

// The answers as they'd be if this were the only refusal. So its giver's is `refused` until an
// acceptance takes it back, and refusing again doesn't restore it.
pub fn answers_to_mail(refusal_id: Int?) -> sql.Rows<LatestAnswer> {
  answers_in(Contacts.rows().where("(answer = 'accepted' or id = {refusal_id})").read_only())
}

pub type Handovers {}
Handovers is tables.Shared { name = "handover" }

pub fn handovers() -> sql.Writable<Handovers, sql.Everyone> { Handovers.rows() }
