// Whatever the relay does, the last mail that it accepts about a request has to be right.
import server/scenarios { becomes_true, kill, move_clock, start, wait }
import server/test_db
import ./main { with_server }
import ./testing/relay { Mail, Manner, Relay, new_relay, with_relay }
import ./testing/scenes { Court, open_court, with_request_and_relay }
import ./testing/staff_calls { booked, cancel_booking, move_to, offered, opened, post_booking }
import ./testing/mailbox { wait_for_empty_queue }

with scenarios, Relay = new_relay()

const moved = "The place has changed for request 1"
const confirmed = "You're booked for request 1"
const canceled = "Your booking for request 1 is canceled"

// Waits until no mail is queued, and returns the last that the relay accepted.
fn last_mail() -> Mail {
  wait_for_empty_queue(20m)
  Relay.accepted().last() else panic("there was no mail")
}

// Does something that's mailed, and returns once the relay has had all of that mail for a second.
fn hand_over(manner: Manner, cause: fn()) {
  earlier = Relay.count_received()
  Relay.plan([manner])
  cause()
  expect becomes_true(5s, () => Relay.count_received() > earlier)
  wait(1s)
}

test "the last mail gives the latest place, though the relay is slow to accept the one before" {
  with_request_and_relay((sam, ann) => {
    _ = post_booking(sam, 1, ann)
    _ = last_mail()
    hand_over(:accepts_after(3s), () => move_to(sam, 1, "Courtroom 7"))

    began = Clock.now()
    move_to(sam, 1, "Courtroom 9")
    expect Clock.now() - began < 100ms
    expect last_mail() == Mail { subject: moved, place: "Courtroom 9" }
  })
}

test "a slow mail about a booking isn't accepted after its cancellation or its move" {
  with_request_and_relay((sam, ann) => {
    hand_over(:accepts_after(3s), () => { _ = post_booking(sam, 1, ann) })
    if each(true, false) {
      cancel_booking(sam, 1)
      expect last_mail() == Mail { subject: canceled, place: "Courtroom 4" }
    } else {
      move_to(sam, 1, "Courtroom 7")
      expect last_mail() == Mail { subject: moved, place: "Courtroom 7" }
    }
  })
}

test "no mail waits for an older one's next try" {
  with_request_and_relay((sam, ann) => {
    _ = post_booking(sam, 1, ann)
    _ = last_mail()
    manner: Manner = each(:answers("451 4.7.1 Try later"), :answers("550 5.1.1 No such user"))
    hand_over(manner, () => move_to(sam, 1, "Courtroom 7"))

    move_to(sam, 1, "Courtroom 9")
    expect becomes_true(2s, () => Relay.accepted().size == 2)
    expect last_mail() == Mail { subject: moved, place: "Courtroom 9" }
    expect Relay.accepted().size == 3
  })
}

test "a mail that follows one with no answer goes within seconds, and once more when that's safe" {
  set_time_limit(120s)
  with_request_and_relay((sam, ann) => {
    is_crash = each(false, true)
    manner: Manner = if is_crash { :accepts_after(1m) } else { :hangs_up(accepts_after: 1m) }
    Relay.plan([manner])
    _ = post_booking(sam, 1, ann)
    expect becomes_true(5s, () => Relay.count_received() == 1)
    cancel_booking(sam, 1)
    if is_crash {
      kill()
      start([])
    }

    expect becomes_true(12s, () => not Relay.accepted().is_empty())
    _ = last_mail()
    expect Relay.accepted().map(mail => copy mail.subject) == [canceled, confirmed, canceled]
    expect Relay.count_message_ids() == 3

    move_clock(48h)
    expect becomes_true(1m, () => test_db.rows("select id from handover").is_empty())
  })
}

test "a mail that the relay holds delays none about another request, or to someone else" {
  with_server(() => {
    Court { sam, ann, cy, .. } = open_court()
    with_relay(() => {
      hand_over(:accepts_after(8s), () => { _ = post_booking(sam, 1, ann) })
      cancel_booking(sam, 1)
      _ = post_booking(sam, 1, cy)
      _ = post_booking(sam, opened(sam), ann)
      expect becomes_true(2s, () => Relay.accepted().size == 2)
      expect last_mail().subject == canceled and Relay.accepted().size == 4
    })
  })
}

// The longest outlasts a job's lease.
table Lag | time: Duration {
  nil     | 0s
  short   | 3s
  long    | 45s
}

type Mishap = slow(Lag) | defers | loses_it | loses_answer(Lag) | server_dies(Lag)

fn manner_for(mishap: Mishap) -> Manner {
  match mishap {
    :slow(lag) | :server_dies(lag) => :accepts_after(lag.time)
    :defers => :answers("451 4.7.1 Try later")
    :loses_it => :hangs_up(accepts_after: none)
    :loses_answer(lag) => :hangs_up(accepts_after: lag.time)
  }
}

// Sam moves Ann's booking or cancels it. If she has none, he offers her the request or books her.
data Step { is_gentle: Bool, mishap: Mishap, pause: Lag }
type Steps = List<Step> where 2 <= it.size <= 5

test "whatever happens to each mail, the last is right about where and whether she's expected" (
  steps: Steps,
) {
  set_time_limit(5m)
  with_request_and_relay((sam, ann) => {
    var booking_id: Int? = none, place: Text = "Courtroom 4"
    for number, step in steps {
      Relay.plan([manner_for(step.mishap)])
      if booking_id is some(id) {
        if step.is_gentle {
          place = "Ward {number}"
          move_to(sam, 1, place)
        } else {
          cancel_booking(sam, id)
          booking_id = none
        }
      } else if step.is_gentle and number == 0 {
        expect offered(sam, 1) == [ann.id]
      } else {
        booking_id = booked(sam, 1, ann)
      }

      wait(1s)
      if step.mishap is :server_dies(_) {
        kill()
        start([])
      }

      wait(step.pause.time)
    }

    // The relay finishes with any that the server has given up on, and then no repeat need wait.
    Relay.plan([])
    wait(Lag.long.time)
    move_clock(15m)
    last = last_mail()
    if booking_id is none {
      expect last.subject == canceled or last.subject == "You're offered request 1"
    } else {
      expect (last.subject == confirmed or last.subject == moved) and last.place == place
    }
  })
}
