// Keeps an older mail from having the last word over a newer one.
//
// The relay may accept the mails that it holds in any order. So each is on record from just before
// its last check until the relay answers, and any change that it misses queues a mail that finds it
// there. If no answer comes, as after a crash, we assume that the relay may accept it for as long
// as a try can last. A line of jobs wouldn't do, since it also waits for a mail's next try.
import error
import smtp
import server/db { Tx }
import server/jobs
import server/jobs_sql
import server/mail
import server/row
import ./access
import ./mailer { Mailer, Outcome }
import ./notices { Notice }

// ## Waiting for an older mail

// How long a mail waits for another. After that it goes early, and is repeated later.
const patience = 10s

pub type Turn = clear | wait(Duration) | early

pub fn find_turn(account_id: Str, job: jobs.Job<Notice>) -> Turn {
  held = time_held(account_id, job) else return :clear
  if held < patience or job.value.is_repeat { :wait(max(held / 10, 1s)) } else { :early }
}

// Returns how long the relay has held another mail to them about this request, if it has one.
fn time_held(account_id: Str, job: jobs.Job<Notice>) -> Duration? {
  db.one<Duration>("""
    select now() - handed_at from {access.handovers()}
    where account_id = {account_id} and request_id = {job.value.request_id}
      and job_id <> {job.idempotency_key} and handed_at > now() - {mail.try_timeout}
    order by handed_at limit 1
    """)
}

// ## The record of what the relay holds

// Makes one try, as `Mailer.try_send` does, and has it on record until the relay answers.
pub fn send_on_record(
  post: Mailer,
  account_id: Str,
  job: jobs.Job<Notice>,
  take message: smtp.Mail,
  confirm: fn() -> Bool fails error.Error,
) -> Outcome {
  var handover: Int? = none
  outcome = post.try_send(job.idempotency_key, message, confirm: () => {
    handover = record_handover(account_id, job)
    confirm()
  })

  if handover is some(id) and outcome is not :unanswered(_) { forget_handover(id) }
  outcome
}

// Returns the record's id.
fn record_handover(account_id: Str, job: jobs.Job<Notice>) -> Int {
  row.required(db.execute_one<Int>("""
    insert into {access.handovers()} (job_id, account_id, request_id)
    values ({job.idempotency_key}, {account_id}, {job.value.request_id}) returning id
    """))
}

// A record that's left behind only costs a wait and a repeat, so this doesn't fail the try.
fn forget_handover(id: Int) {
  db.transaction(tx => {
    // Postgres would scan so small a table, and these transactions would then all conflict.
    tx.execute("set local enable_seqscan = off")
    tx.execute("delete from {access.handovers()} where id = {id}")
  }) catch e {
    Log.line("a mail is still on record as being with the relay: {e}")
  }
}

// Runs until the server stops.
pub fn sweep_daily() {
  jobs_sql.every("forget old handovers", 24h, forget_old_handovers)
}

fn forget_old_handovers(edit tx: Tx) {
  tx.execute("delete from {access.handovers()} where handed_at <= now() - {mail.try_timeout}")
}
