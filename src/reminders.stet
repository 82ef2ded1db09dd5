// Mails interpreters before a credential lapses. A daily job marks each credential and queues its
// mail in one transaction, so a crash loses none. If the mail doesn't go, the mark is removed.
import json { Json }
import settings
import sql { Row }
import time { Date }
import zone { Zone }
import server/db { Tx }
import server/jobs
import server/jobs_sql
import server/mail
import ./access
import ./candidate { Tier }
import ./mailer { Mailer }

// ## When one is due

// How many days before the expiry date each reminder goes.
const most_days_ahead = 60
const days_ahead: [Int] = [most_days_ahead, 30, 7]

// Both numbers count days before the expiry date. After missed days, one reminder catches up.
fn is_due(days_left: Int, last_reminded: Int?) -> Bool {
  // Someone who has heard nothing is told on any of the last 60 days, up to the very last.
  claim if last_reminded is none { result == (0 <= days_left <= 60) }

  // After that, another goes just when 30 or 7 days have been reached since the last.
  claim if last_reminded is some(earlier) and 0 <= days_left and earlier <= 60 {
    result == (days_left <= 30 < earlier or days_left <= 7 < earlier)
  }

  // A reminder long ago doesn't stand in for one in the last week.
  claim if last_reminded is some(earlier) and earlier > 7 and 0 <= days_left <= 7 { result }

  // Nobody is told twice in a day, or once it's too late.
  claim if last_reminded == some(days_left) or days_left < 0 { not result }

  days_left >= 0 and days_ahead.any(days => {
    days_left <= days and if last_reminded is some(earlier) { earlier > days } else { true }
  })
}

// ## Finding them

data Reminder { language: Text, tier: Tier, expires_on: Date }
Reminder is Json { is_saved = true }
Reminder is Row

// A job's owner is the interpreter's id.
data Reminders {}

Reminders is jobs_sql.Queue<Text> {
  name = "reminders"
  Value = Reminder
}

data Expiring is Row { interpreter_id: Text, reminder: Reminder, reminded_on: Date? }

// Runs until the server stops. One copy of the server takes each day's turn.
pub fn queue_daily() {
  local = settings.Given<Zone>.get()
  jobs_sql.daily(
    "queue reminders",
    local,
    tx => queue_due(edit tx, local.to_local(Clock.now()).date),
    hour: 7,
  )
}

fn queue_due(edit tx: Tx, today: Date) {
  expiring = tx.all<Expiring>("""
    select interpreter_id, language, tier, expires_on, reminded_on from {access.credentials_to_remind()}
    where expires_on between {today} and {today}::date + {most_days_ahead}::int
    """)

  for found in expiring {
    expires_on = found.reminder.expires_on
    last_reminded = found.reminded_on.map(day => time.days_between(day, expires_on))
    if not is_due(time.days_between(today, expires_on), last_reminded) { continue }

    Reminders {}.add(edit tx, found.interpreter_id, found.reminder)
    mark(edit tx, found.interpreter_id, found.reminder, today)
  }
}

// Does nothing if the credential has since been renewed or removed.
fn mark(edit tx: Tx, interpreter_id: Str, reminder: Reminder, reminded_on: Date?) {
  tx.execute("""
    update {access.credentials_to_mark()} set reminded_on = {reminded_on}
    where interpreter_id = {interpreter_id} and language = {reminder.language}
      and tier = {reminder.tier} and expires_on = {reminder.expires_on}
    """)
}

// ## Sending them

// Runs until the server stops. If the relay is down, each mail waits for it.
pub fn send_queued(post: Mailer) {
  options = jobs.Options { try_timeout: mail.try_timeout, give_up: :after(24h * most_days_ahead) }
  Reminders {}.run(
    :one_peer,
    (id: Text, job: jobs.Job<Reminder>) => send(post, id, job),
    settle,
    options,
  )
}

type Fate = dropped | refused | sent

// A reminder that didn't go is due again.
fn settle(interpreter_id: Text, edit tx: Tx, reminder: Reminder, fate: Fate) {
  if fate != :sent { mark(edit tx, interpreter_id, reminder, none) }
}

// Fails if it should be tried again.
fn send(post: Mailer, interpreter_id: Str, job: jobs.Job<Reminder>) -> Fate {
  Reminder { language, tier, expires_on } = job.value

  // It's none if the credential was renewed or removed, or the account disabled, while this waited.
  language_name = db.one<Text>("""
    select listed.name from {access.credentials_to_remind()}
    join {access.languages()} listed on listed.code = credential.language
    where interpreter_id = {interpreter_id} and language = {language} and tier = {tier}
      and expires_on = {expires_on}
    """)
    else return :dropped

  message = post.mail_to(
    interpreter_id,
    subject: "Your {language_name} credential ({tier.name}) expires on {expires_on}",
    text: """
      Your credential as a {tier.name} {language_name} interpreter expires on {expires_on}.
      It won't count for any assignment that ends after that day.

      Once you've renewed it, enter the new date in the interpreter portal.

      """,
  )

  match post.try_send(job.idempotency_key, message, confirm: () => true) {
    :accepted => :sent
    :refused(refusal) => {
      Log.line("a reminder to {interpreter_id} is put off until tomorrow: {refusal}")
      :refused
    }
    :not_taken(failure) | :unanswered(failure) => fail failure
  }
}
