import server/scenarios {
  Checkpoint, TestClient, becomes_true, checkpoint, kill, last_as_reply, move_clock, set_peer,
  start, wait,
}
import ./main { with_server }
import ./testing/account_calls { Person, disable, enable, signed_in }
import ./testing/interpreter_calls { put_credential }
import ./testing/scenes { hired, open_office }
import ./testing/times { move_clock_to }
import ./testing/mailbox { wait_for_empty_queue }

with scenarios

test "day by day, reminders go 60, 30 and 7 days ahead" {
  var sent = List<Int>()
  for days_left in reverse -5..100 {
    if is_due(days_left, sent.last()) { sent.push(days_left) }
  }

  expect sent == [60, 30, 7]
}

fn count_mails(since: Checkpoint, name: Str) -> Int {
  since.outgoing_calls("MAIL {name}@example.com").size
}

// Moves the date on, and leaves time for the daily job and its mail.
fn skip_days(days: Int) {
  move_clock(24h * days)
  wait(30s)
}

fn subjects(since: Checkpoint, name: Str) -> List<Text> {
  since.outgoing_calls("MAIL {name}@example.com").map(call => call.header("subject")).sorted()
}

fn subject(language: Str, tier: Tier, expires_on: Str) -> Text {
  "Your {language} credential ({tier.name}) expires on {expires_on}"
}

test "the server mails each credential's holder when 60, 30 and 7 days are left, and on no other day" {
  set_time_limit(5m)
  with_server(() => {
    office = open_office()
    _ = office.admin.put("/languages/vi", `{"name":"Vietnamese"}`)

    // Each differs from the first in one column, and is due a day later than the one before.
    ann = hired(office, "ann", :certified, "2027-05-02")
    _ = put_credential(ann, :registered, "2027-05-03")
    _ = put_credential(ann, :certified, "2027-05-04", "vi")
    _ = hired(office, "bo", :certified, "2027-05-05")

    move_clock(4h)  // to just after 07:00 on March 1, with 62 days left of the first
    var sent = List<(Int, Text, Text)>()
    for days_left in reverse -5..62 {
      since = checkpoint()
      skip_days(1)
      for name in ["ann", "bo"] {
        for text in subjects(since, name) { sent.push((days_left, Text(name), copy text)) }
      }
    }

    expect sent == [60, 30, 7].flat_map(ahead => [
      (ahead, Text("ann"), subject("Spanish", :certified, "2027-05-02")),
      (ahead - 1, Text("ann"), subject("Spanish", :registered, "2027-05-03")),
      (ahead - 2, Text("ann"), subject("Vietnamese", :certified, "2027-05-04")),
      (ahead - 3, Text("bo"), subject("Spanish", :certified, "2027-05-05")),
    ])
  })
}

test "a date that's entered late is mailed at the next 07:00, even on its last day" {
  with_server(() => {
    office = open_office()
    _ = hired(office, "ann", :certified, "2027-03-01")
    _ = hired(office, "bo", :certified, "2027-02-28")
    _ = hired(office, "cy", :certified, "2027-04-15")
    since = checkpoint()

    move_clock_to("2027-03-01T06:59:00-06:00")
    wait(30s)
    expect since.outgoing_calls("MAIL").is_empty()
    wait(1m)
    expect subjects(since, "ann") == [subject("Spanish", :certified, "2027-03-01")]
    expect subjects(since, "bo") == []
    expect subjects(since, "cy") == [subject("Spanish", :certified, "2027-04-15")]
  })
}

test "each notice is mailed once, and a new expiry date starts them again" {
  set_time_limit(120s)
  with_server(() => {
    office = open_office()
    ann = hired(office, "ann", :certified, "2027-03-21")
    _ = hired(office, "bo", :certified, "2027-02-28")
    cy = hired(office, "cy", :certified, "2027-03-21")
    disable(office.admin, cy.id)
    since = checkpoint()

    skip_days(1)
    expect last_as_reply(since.outgoing_calls("MAIL ann@example.com")).header("subject")
      == "Your Spanish credential (certified) expires on 2027-03-21"

    _ = put_credential(ann, :certified, "2027-03-21")
    skip_days(1)
    expect count_mails(since, "ann") == 1
    skip_days(13)
    expect count_mails(since, "ann") == 2

    _ = put_credential(ann, :certified, "2027-03-22")
    skip_days(1)
    expect count_mails(since, "ann") == 3
    _ = put_credential(ann, :certified, "2029-03-22")
    skip_days(1)
    expect since.outgoing_calls("MAIL").size == 3
  })
}

test "a reminder outlasts an outage and a crash, unless the credential is renewed meanwhile" {
  set_time_limit(120s)
  with_server(() => {
    office = open_office()
    _ = hired(office, "ann", :certified, "2027-03-21")
    bo = hired(office, "bo", :certified, "2027-03-21")
    set_peer("smtp", :down)
    skip_days(1)
    _ = put_credential(bo, :certified, "2029-03-21")
    kill()

    set_peer("smtp", :ok)
    since = checkpoint()
    start([])
    wait_for_empty_queue(5m)
    expect count_mails(since, "ann") == 1 and count_mails(since, "bo") == 0
  })
}

test "a reminder that's waiting is dropped only if its own credential goes, or its account" {
  set_time_limit(120s)
  with_server(() => {
    office = open_office()
    _ = office.admin.put("/languages/vi", `{"name":"Vietnamese"}`)
    (ann, bo) = (
      hired(office, "ann", :certified, "2027-03-21"),
      hired(office, "bo", :certified, "2027-03-21"),
    )
    _ = put_credential(ann, :registered, "2027-03-21")
    _ = put_credential(ann, :certified, "2027-03-21", "vi")
    _ = hired(office, "cy", :certified, "2027-03-21")
    set_peer("smtp", :down)
    skip_days(1)
    expect ann.client.delete("/me/credentials/es/certified").status() == 204
    disable(office.admin, bo.id)

    set_peer("smtp", :ok)
    since = checkpoint()
    wait_for_empty_queue(5m)
    expect subjects(since, "ann") == [
      subject("Spanish", :registered, "2027-03-21"),
      subject("Vietnamese", :certified, "2027-03-21"),
    ]
    expect count_mails(since, "bo") == 0 and count_mails(since, "cy") == 1
  })
}

test "a server that was off at the daily time catches up" {
  with_server(() => {
    _ = hired(open_office(), "ann", :certified, "2027-03-21")
    wait(30s)
    since = checkpoint()
    kill()
    wait(24h * 3)
    start([])
    expect becomes_true(1m, () => count_mails(since, "ann") == 1)
  })
}

test "someone whose account was disabled while their last reminder waited is still told in time" {
  set_time_limit(120s)
  with_server(() => {
    office = open_office()
    ann = hired(office, "ann", :certified, "2027-03-08")
    set_peer("smtp", :down)
    skip_days(1)
    disable(office.admin, ann.id)
    set_peer("smtp", :ok)
    wait_for_empty_queue(5m)

    since = checkpoint()
    enable(office.admin, ann.id)
    for _ in 0..6 { skip_days(1) }
    expect count_mails(since, "ann") == 1
  })
}

test "a last reminder that the relay refused still arrives in time" {
  set_time_limit(120s)
  with_server(() => {
    _ = hired(open_office(), "ann", :certified, "2027-03-08")
    set_peer("smtp", :status(550))  // as some relays word a limit on sending
    skip_days(1)
    set_peer("smtp", :ok)

    since = checkpoint()
    for _ in 0..6 { skip_days(1) }
    expect count_mails(since, "ann") == 1
  })
}

type Mishap =
  | relay_down
  | relay_defers
  | relay_refuses
  | crash
  | disabled_beforehand
  | disabled_while_waiting
  | removed_while_waiting

// Lets a day's reminders go wrong for Ann's certified credential, and then puts things right.
fn skip_day_with(mishap: Mishap, admin: TestClient, ann: Person) {
  if mishap == :disabled_beforehand { disable(admin, ann.id) }
  set_peer("smtp", match mishap {
    :relay_defers => :status(451)
    :relay_refuses => :status(550)
    :disabled_beforehand => :ok  // No mail is queued for it to hold up.
    else => :down
  })

  skip_days(1)
  if mishap == :disabled_while_waiting { disable(admin, ann.id) }
  if mishap == :removed_while_waiting { _ = ann.client.delete("/me/credentials/es/certified") }
  if mishap == :crash {
    kill()
    start([])
  }

  set_peer("smtp", :ok)
}

test "whatever holds a notice up, it arrives once, by the morning after that's over" {
  set_time_limit(5m)
  with_server(() => {
    (office, mishap) = (open_office(), each(Mishap.all))
    ann = hired(office, "ann", :certified, "2027-05-02")

    // Each of this one's notices has gone the day before, and mustn't go again.
    _ = put_credential(ann, :registered, "2027-05-01")

    for eve in ["2027-03-02", "2027-04-01", "2027-04-24"] {
      move_clock_to("{eve}T07:01:00-06:00")
      wait(30s)
      (admin, own) = (signed_in("admin"), Person { id: ann.id, client: signed_in("ann") })
      skip_day_with(mishap, admin, own)

      since = checkpoint()
      wait_for_empty_queue(10m)
      enable(admin, ann.id)
      back = Person { id: ann.id, client: signed_in("ann") }
      expect put_credential(back, :certified, "2027-05-02").status() == 204

      for _ in 0..2 {
        skip_days(1)
        expect subjects(since, "ann") == [subject("Spanish", :certified, "2027-05-02")]
      }
    }
  })
}
