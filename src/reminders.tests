import server/scenarios {
  Checkpoint, becomes_true, checkpoint, kill, last_as_reply, move_clock, set_peer, start, wait,
}
import server/test_db
import ./credentials { put_credential }
import ./main { open_office, with_server }
import ./roster { hired }

with scenarios

test "day by day, reminders go 60, 30 and 7 days ahead" {
  var sent = List<Int>()
  for days_left in reverse -5..100 {
    if is_due(days_left, sent.last()) { sent.push(days_left) }
  }

  expect sent == [60, 30, 7]
}

fn count_mails(since: Checkpoint, name: Str) -> Int {
  since.outgoing_calls("MAIL {name}@example.com").size
}

// Moves the date on, and leaves time for the daily job and its mail.
fn skip_days(days: Int) {
  move_clock(24h * days)
  wait(30s)
}

test "each notice is mailed once, and a new expiry date starts them again" {
  set_time_limit(120s)
  with_server(() => {
    office = open_office()
    ann = hired(office, "ann", :certified, "2027-03-21")
    _ = hired(office, "bo", :certified, "2027-02-28")
    cy = hired(office, "cy", :certified, "2027-03-21")
    _ = office.admin.put("/accounts/{cy.id}/active", `{"is_active":false}`)
    since = checkpoint()

    skip_days(1)
    expect last_as_reply(since.outgoing_calls("MAIL ann@example.com")).header("subject")
      == "Your Spanish credential (certified) expires on 2027-03-21"

    _ = put_credential(ann, :certified, "2027-03-21")
    skip_days(1)
    expect count_mails(since, "ann") == 1
    skip_days(13)
    expect count_mails(since, "ann") == 2

    _ = put_credential(ann, :certified, "2027-03-22")
    skip_days(1)
    expect count_mails(since, "ann") == 3
    _ = put_credential(ann, :certified, "2029-03-22")
    skip_days(1)
    expect since.outgoing_calls("MAIL").size == 3
  })
}

test "a reminder outlasts an outage and a crash, unless the credential is renewed meanwhile" {
  set_time_limit(120s)
  with_server(() => {
    office = open_office()
    _ = hired(office, "ann", :certified, "2027-03-21")
    bo = hired(office, "bo", :certified, "2027-03-21")
    set_peer("smtp", :down)
    skip_days(1)
    _ = put_credential(bo, :certified, "2029-03-21")
    kill()

    set_peer("smtp", :ok)
    since = checkpoint()
    start([])
    expect becomes_true(5m, () => test_db.rows("select id from st_jobs").is_empty())
    expect count_mails(since, "ann") == 1 and count_mails(since, "bo") == 0
  })
}

test "a server that was off at the daily time catches up" {
  with_server(() => {
    _ = hired(open_office(), "ann", :certified, "2027-03-21")
    wait(30s)
    since = checkpoint()
    kill()
    wait(24h * 3)
    start([])
    expect becomes_true(1m, () => count_mails(since, "ann") == 1)
  })
}
