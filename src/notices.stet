// Mails people about offers, bookings, moves and withdrawals. A notice is queued in the transaction
// that causes it, so a call that fails mails nobody, and a crash loses none. Each try then asks
// news.stet whether it's still true, mail_order.stet whether it's its turn, and wording.stet what
// to say.
import json { Json }
import server/db { Tx }
import server/jobs
import server/jobs_sql
import server/mail
import ./mail_order
import ./mailer { Mailer }
import ./news
import ./wording

// ## Queuing them

pub type Event =
  | offered
  | booked(booking_id: Int)
  | canceled(booking_id: Int)
  | withdrawn(Withdrawal)
  | moved(booking_id: Int)

// The name can't go stale, since nobody who's in a booking is renamed.
pub data Withdrawal { booking_id: Int, refusal_id: Int, interpreter_name: Text }

// A repeat is of a mail that went while the relay had yet to answer for another.
pub data Notice { request_id: Int, event: Event, is_repeat: Bool = false }
Notice is Json { is_saved = true }

// A job's owner is the id of the account that it's for.
data Notices {}

Notices is jobs_sql.Queue<Text> {
  name = "notices"
  Value = Notice
}

pub fn queue(edit tx: Tx, account_id: Text, request_id: Int, take event: Event) {
  Notices {}.add(edit tx, account_id, Notice { request_id, event })
}

// ## Sending them

// Runs until the server stops. The tries need no limit, since they end when the request is over.
pub fn send_queued(post: Mailer) {
  options = jobs.Options { try_timeout: mail.try_timeout, give_up: :not_ever }
  Notices {}.run(
    :one_peer,
    (id: Text, job: jobs.Job<Notice>) => send(post, id, job),
    settle,
    options,
  )
}

// After `sent_early`, the relay may yet accept an older mail, so this one has to be repeated.
type Fate = dropped | sent | sent_early

// A repeat is a new job, since a mailbox may hide a second mail with the same key.
fn settle(account_id: Text, edit tx: Tx, notice: Notice, fate: Fate) {
  if fate == :sent_early {
    Notices {}.add(edit tx, account_id, Notice { ..notice, is_repeat: true })
  }
}

// Fails if it should be tried again.
fn send(post: Mailer, account_id: Str, job: jobs.Job<Notice>) -> Fate {
  notice = job.value
  :news(place) = news.judge(account_id, notice) else return :dropped

  turn = mail_order.find_turn(account_id, job)
  if turn is :wait(time) { fail jobs.again_in(time) }

  (subject, text) = wording.write(notice, place)
  message = post.mail_to(account_id, subject, text)

  // It's called back if it's no longer true. If only the place has changed, the next try writes it
  // afresh.
  outcome = mail_order.send_on_record(post, account_id, job, message, confirm: () => {
    news.judge(account_id, notice) == :news(place)
  })

  match outcome {
    :accepted => if turn == :early { :sent_early } else { :sent }
    :refused(refusal) => {
      Log.line("a mail to {account_id} about request {notice.request_id} is put off: {refusal}")
      fail jobs.again_in(wait_after_refusal(age: Clock.now() - job.added_at))
    }
    :not_taken(failure) | :unanswered(failure) => fail failure
  }
}

fn wait_after_refusal(age: Duration) -> Duration { min(max(age, 5m), 24h) }
