// Whatever the relay does, the last mail that it accepts about a request has to be right.
import server/scenarios { TestClient, becomes_true, wait }
import server/test_db
import ./audit { cancel }
import ./bookings { post_booking }
import ./main { open_office, with_server }
import ./moves { move_to }
import ./people { Person }
import ./relay { Mail, Manner, Relay, new_relay, with_relay }
import ./requests { local_period, opened }
import ./roster { hired }

with scenarios, Relay = new_relay()

const moved = "The place has changed for request 1"
const canceled = "Your booking for request 1 is canceled"

// Request 1 is for Courtroom 4, and is ten days away.
fn with_request(scene: fn(TestClient, Person)) {
  with_server(() => {
    office = open_office()
    ann = hired(office, "ann", :certified)
    _ = opened(office.scheduler, [local_period("2027-03-11T10:00", "2027-03-11T11:00")])
    with_relay(() => scene(office.scheduler, ann))
  })
}

// Waits until no mail is queued, and returns the last that the relay accepted.
fn last_mail() -> Mail {
  expect becomes_true(20m, () => test_db.rows("select id from st_jobs").is_empty())
  Relay.accepted().last() else panic("there was no mail")
}

// Does something that's mailed, and returns once the relay has had all of that mail for a second.
fn hand_over(manner: Manner, cause: fn()) {
  earlier = Relay.count_received()
  Relay.plan([manner])
  cause()
  expect becomes_true(5s, () => Relay.count_received() > earlier)
  wait(1s)
}

test "the last mail gives the latest place, though the relay is slow to accept the one before" {
  with_request((sam, ann) => {
    _ = post_booking(sam, 1, ann)
    _ = last_mail()
    hand_over(:accepts_after(3s), () => move_to(sam, 1, "Courtroom 7"))

    began = Clock.now()
    move_to(sam, 1, "Courtroom 9")
    expect Clock.now() - began < 100ms
    expect last_mail() == Mail { subject: moved, place: "Courtroom 9" }
  })
}

test "a slow mail about a booking isn't accepted after its cancellation or its move" {
  with_request((sam, ann) => {
    hand_over(:accepts_after(3s), () => { _ = post_booking(sam, 1, ann) })
    if each(true, false) {
      cancel(sam, 1)
      expect last_mail() == Mail { subject: canceled, place: "Courtroom 4" }
    } else {
      move_to(sam, 1, "Courtroom 7")
      expect last_mail() == Mail { subject: moved, place: "Courtroom 7" }
    }
  })
}
