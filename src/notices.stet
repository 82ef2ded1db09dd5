// Mails people about offers, bookings and moves. A notice is queued in the transaction that causes
// it, so a call that fails mails nobody, and a crash loses none. Each try asks whether it's still
// news.
import json { Json }
import settings
import sql { Row }
import zone { Zone }
import server/db { Tx }
import server/jobs
import server/jobs_sql
import server/mail
import server/members_sql
import server/row
import ./access
import ./calendar { Period }
import ./mailer { Mailer }

// ## Queuing them

pub type Event =
  | offered
  | booked(booking_id: Int)
  | canceled(booking_id: Int)
  | withdrawn(Withdrawal)
  | moved(booking_id: Int)

// The name can't go stale, since nobody who's in a booking is renamed.
pub data Withdrawal { booking_id: Int, refusal_id: Int, interpreter_name: Text }

// A repeat is of a mail that went while the relay had yet to answer for another.
data Notice { request_id: Int, event: Event, is_repeat: Bool = false }
Notice is Json { is_saved = true }

// A job's owner is the id of the account that it's for.
data Notices {}

Notices is jobs_sql.Queue<Text> {
  name = "notices"
  Value = Notice
}

pub fn queue(edit tx: Tx, account_id: Text, request_id: Int, take event: Event) {
  Notices {}.add(edit tx, account_id, Notice { request_id, event })
}

// ## Whether one is still news

data Standing is Row {
  place: Text,
  ends_at: Moment,
  is_canceled: Bool,
  live_booking_id: Int?,
  their_last_booking_id: Int?,
  refusal_stands: Bool,  // the one that a withdrawal tells of
}

fn is_news(event: Event, standing: Standing, is_disabled: Bool, now: Moment) -> Bool {
  // Nothing else keeps someone from hearing of a move.
  claim if event is :moved(id) {
    result == (now < standing.ends_at and standing.live_booking_id == some(id) and not is_disabled)
  }

  if standing.ends_at <= now { return false }
  if is_disabled and event is not :canceled(_) { return false }
  match event {
    :offered => not standing.is_canceled and standing.live_booking_id is none
    :booked(id) | :moved(id) => standing.live_booking_id == some(id)
    :canceled(id) => standing.their_last_booking_id == some(id)
    :withdrawn(withdrawal) => {
      standing.live_booking_id == some(withdrawal.booking_id) and standing.refusal_stands
    }
  }
}

// Returns the request's place as it is now, or none if the notice is no longer news.
fn place_to_give(account_id: Str, notice: Notice) -> Text? {
  member = members_sql.get(account_id) else panic("an account is never deleted")
  bookings = access.bookings_to_mail()
  refusal_id = if notice.event is :withdrawn(withdrawal) { withdrawal.refusal_id } else { none }
  standing = row.required(db.one<Standing>("""
    select place, ends_at, request.canceled_at is not null as is_canceled, live.id as live_booking_id,
      (select max(booking.id) from {bookings}
        where booking.request_id = request.id and booking.interpreter_id = {account_id}) as their_last_booking_id,
      (select answer from {access.answers_to_mail(refusal_id)} latest
        where latest.request_id = request.id and latest.interpreter_id = live.interpreter_id limit 1)
        is not distinct from 'refused' as refusal_stands
    from {access.requests_to_mail()}
    left join {bookings} live on live.request_id = request.id and live.canceled_at is null
    where request.id = {notice.request_id}
    """))

  if is_news(notice.event, standing, member.disabled, Clock.now()) { standing.place } else { none }
}

// ## What they say

// Returns the subject, and the sentences that come before the request's details.
fn words_for(notice: Notice) -> (Text, Text) {
  id = notice.request_id
  match notice.event {
    :offered => (
      "You're offered request {id}",
      "You're offered this request. Please accept or refuse it in the interpreter portal.\nAccepting doesn't book you, and you'll be mailed if you're booked.",
    )
    :booked(_) => (
      "You're booked for request {id}",
      "You're booked for this request. If you can't come, refuse it in the interpreter portal.",
    )
    :canceled(_) => (
      "Your booking for request {id} is canceled",
      "Your booking for this request is canceled, so you're no longer expected.",
    )
    :withdrawn(withdrawal) => (
      "The interpreter has withdrawn from request {id}",
      "{withdrawal.interpreter_name}, whom you booked for this request, has withdrawn by refusing it in the portal.\nBooking {withdrawal.booking_id} is at risk, and stands until it's canceled.",
    )
    :moved(_) => (
      "The place has changed for request {id}",
      "The place has changed for this request. You're expected at the one below.",
    )
  }
}

data Details is Row { language: Text, language_name: Text }

fn describe_request(id: Int, place: Str) -> Text {
  details = row.required(db.one<Details>("""
    select language, listed.name as language_name from {access.requests_to_mail()}
    join {access.languages()} listed on listed.code = request.language
    where request.id = {id}
    """))

  periods = db.all<Period>("""
    select starts_at, ends_at from {access.periods_to_mail()} where request_id = {id} order by starts_at
    """)

  local = settings.Given<Zone>.get()
  times = periods.map(period => describe_period(period, local))
  """
    Request: {id}
    Language: {details.language_name} ({details.language})
    Place: {place}
    {times.join("\n")}

    """
}

// The zone's name tells apart the two hours that have the same times when the clocks go back.
fn describe_period(period: Period, local: Zone) -> Text {
  pattern = "%a %Y-%m-%d %H:%M %Z"
  "From {local.format(pattern, period.starts_at)} to {local.format(pattern, period.ends_at)}"
}

// ## Keeping them in order
// The relay may accept the mails that it holds in any order. So each is on record from just before
// its last check until the relay answers, and any change that it misses queues a mail that finds it
// there. If no answer comes, as after a crash, we assume that the relay may accept it for as long
// as a try can last. A line of jobs wouldn't do, since it also waits for a mail's next try.

// How long a mail waits for another. After that it goes anyway, and is repeated later.
const patience = 10s

// Returns the record's id.
fn record_handover(account_id: Str, job: jobs.Job<Notice>) -> Int {
  row.required(db.execute_one<Int>("""
    insert into {access.handovers()} (job_id, account_id, request_id)
    values ({job.idempotency_key}, {account_id}, {job.value.request_id}) returning id
    """))
}

// A record that's left behind only costs a wait and a repeat, so this doesn't fail the try.
fn forget_handover(id: Int) {
  db.transaction(tx => {
    // Postgres would scan so small a table, and these transactions would then all conflict.
    tx.execute("set local enable_seqscan = off")
    tx.execute("delete from {access.handovers()} where id = {id}")
  }) catch e {
    Log.line("a mail is still on record as being with the relay: {e}")
  }
}

fn forget_old_handovers(edit tx: Tx) {
  tx.execute("delete from {access.handovers()} where handed_at <= now() - {mail.try_timeout}")
}

// Returns how long the relay has held another mail to them about this request, if it has one.
fn time_held(account_id: Str, job: jobs.Job<Notice>) -> Duration? {
  db.one<Duration>("""
    select now() - handed_at from {access.handovers()}
    where account_id = {account_id} and request_id = {job.value.request_id}
      and job_id <> {job.idempotency_key} and handed_at > now() - {mail.try_timeout}
    order by handed_at limit 1
    """)
}

// ## Sending them

// Runs until the server stops. The tries need no limit, since they end when the request is over.
pub fn send_queued(post: Mailer) {
  options = jobs.Options { try_timeout: mail.try_timeout, give_up: :not_ever }
  Notices {}.run(
    :one_peer,
    (id: Text, job: jobs.Job<Notice>) => send(post, id, job),
    settle,
    options,
  )
}

// Runs until the server stops.
pub fn sweep_daily() {
  jobs_sql.every("forget old handovers", 24h, forget_old_handovers)
}

// It's `sent_early` if it went while the relay had an older one, which may yet be accepted after
// it.
type Fate = dropped | sent | sent_early

// A repeat is a new job, since a mailbox may hide a second mail with the same key.
fn settle(account_id: Text, edit tx: Tx, notice: Notice, fate: Fate) {
  if fate == :sent_early {
    Notices {}.add(edit tx, account_id, Notice { ..notice, is_repeat: true })
  }
}

// Fails if it should be tried again.
fn send(post: Mailer, account_id: Str, job: jobs.Job<Notice>) -> Fate {
  notice = job.value
  place = place_to_give(account_id, notice) else return :dropped

  held = time_held(account_id, job)
  if held is some(time) and (time < patience or notice.is_repeat) {
    fail jobs.again_in(max(time / 10, 1s))
  }

  (subject, opening) = words_for(notice)
  details = describe_request(notice.request_id, place)
  message = post.mail_to(account_id, subject, "{opening}\n\n{details}")

  // It's called back if it's no longer true. If only the place has changed, the next try writes it
  // afresh.
  var handover: Int? = none
  outcome = post.try_send(job.idempotency_key, message, confirm: () => {
    handover = record_handover(account_id, job)
    place_to_give(account_id, notice) is some(latest) and latest == place
  })

  if handover is some(id) and outcome is not :unanswered(_) { forget_handover(id) }

  match outcome {
    :accepted => if held is none { :sent } else { :sent_early }
    :refused(refusal) => {
      Log.line("a mail to {account_id} about request {notice.request_id} is put off: {refusal}")
      fail jobs.again_in(wait_after_refusal(age: Clock.now() - job.added_at))
    }
    :not_taken(failure) | :unanswered(failure) => fail failure
  }
}

fn wait_after_refusal(age: Duration) -> Duration { min(max(age, 5m), 24h) }
