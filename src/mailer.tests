// Which of the relay's replies count as a refusal, and when the mail is then tried again.
import server/scenarios { becomes_true, move_clock, wait }
import ./credentials { put_credential }
import ./mail_order { with_request }
import ./main { move_clock_to }
import ./offers { offered }
import ./relay { Refusal, Relay, new_relay }

with scenarios, Relay = new_relay()

const refusals: [Str] = [
  "550 5.1.1 No such user",
  "550 5.4.1 Recipient address rejected: Access denied",
  "550 5.7.1 Message rejected by policy",
  "554 5.7.1 Relay access denied",
]

test "an offer whose address is refused is tried after a wait as long as its age" {
  set_time_limit(120s)
  with_request((sam, _) => {
    Relay.refuse(Refusal { stage: :address, reply: each(refusals) })
    began = Clock.now()
    _ = offered(sam, 1)
    for _ in 0..5 { wait(9m) }
    expect Relay.refused_at().map(at => (at - began) / 1m) == [0, 5, 10, 20, 40]
  })
}

test "a reminder whose address is refused isn't tried again until the next morning" {
  set_time_limit(120s)
  with_request((_, ann) => {
    Relay.refuse(Refusal { stage: :address, reply: each(refusals) })
    _ = put_credential(ann, :registered, "2027-03-21")
    move_clock_to("2027-03-01T07:00:00-06:00")
    wait(30s)
    move_clock_to("2027-03-02T06:59:00-06:00")
    wait(30s)
    expect Relay.refused_at().size == 1

    Relay.refuse(none)
    for _ in 0..2 {
      wait(1m)
      expect Relay.accepted().map(mail => copy mail.subject)
        == ["Your Spanish credential (registered) expires on 2027-03-21"]
      move_clock(24h)
    }
  })
}
