// Which of the relay's replies count as a refusal, and when the mail is then tried again.
import server/scenarios { becomes_true, consistently, move_clock, wait }
import ./testing/interpreter_calls { put_credential }
import ./testing/relay { Refusal, Relay, Stage, new_relay }
import ./testing/scenes { with_request_and_relay }
import ./testing/staff_calls { offered }
import ./testing/times { move_clock_to }

with scenarios, Relay = new_relay()

const refusals: [Str] = [
  "550 5.1.1 No such user",
  "550 5.4.1 Recipient address rejected: Access denied",
  "550 5.7.1 Message rejected by policy",
  "554 5.7.1 Relay access denied",
]

test "an offer whose address is refused is tried after a wait as long as its age" {
  set_time_limit(120s)
  with_request_and_relay((sam, _) => {
    Relay.refuse(Refusal { stage: :address, reply: each(refusals) })
    began = Clock.now()
    _ = offered(sam, 1)
    for _ in 0..5 { wait(9m) }
    expect Relay.refused_at().map(at => (at - began) / 1m) == [0, 5, 10, 20, 40]
  })
}

test "a reminder whose address is refused isn't tried again until the next morning" {
  set_time_limit(120s)
  with_request_and_relay((_, ann) => {
    Relay.refuse(Refusal { stage: :address, reply: each(refusals) })
    _ = put_credential(ann, :registered, "2027-03-21")
    move_clock_to("2027-03-01T07:00:00-06:00")
    wait(30s)
    move_clock_to("2027-03-02T06:59:00-06:00")
    wait(30s)
    expect Relay.refused_at().size == 1

    Relay.refuse(none)
    for _ in 0..2 {
      wait(1m)
      expect Relay.accepted().map(mail => copy mail.subject)
        == ["Your Spanish credential (registered) expires on 2027-03-21"]
      move_clock(24h)
    }
  })
}

// RFC 4954 keeps these for a login that's missing or refused.
const login_codes = [530, 534, 535, 538]

// An offer that's four hours old and a reminder both get this reply. They're then either put
// off, or sent within the hour once the relay is mended.
fn expect_put_off(refusal: Refusal, is_put_off: Bool) {
  with_request_and_relay((sam, ann) => {
    Relay.refuse(refusal)
    _ = offered(sam, 1)
    _ = put_credential(ann, :registered, "2027-03-21")
    wait(2s)
    move_clock_to("2027-03-01T07:00:00-06:00")
    expect becomes_true(3m, () => Relay.refused_at().size >= 3)
    wait(2s)

    Relay.refuse(none)
    move_clock(1h)
    if is_put_off {
      expect consistently(70s, () => Relay.accepted().is_empty())
    } else {
      expect becomes_true(3m, () => Relay.accepted().size == 2)
    }
  })
}

type Code = Int where 400 <= it <= 599
type Digit = Int where 0 <= it <= 9

test "any 5xx for the address or the content is a refusal, unless it's about the login" (
  code: Code,
  detail: (Digit, Digit)?,
) {
  set_time_limit(5m)
  stage = each(Stage.address, :data, :content)
  enhanced = if detail is some((subject, item)) { " {code / 100}.{subject}.{item}" } else { "" }
  is_refusal = code >= 500 and not login_codes.has(code)
  expect_put_off(Refusal { stage, reply: "{code}{enhanced} No" }, is_refusal)
}

test "a 4xx, a missing login, or a 5xx before the address is no refusal" {
  set_time_limit(120s)
  (stage, reply): (Stage, Str) = each(
    (:greeting, "554 5.3.2 No service"),
    (:hello, "550 5.7.1 Go away"),
    (:sender, "530 5.7.0 Authentication required"),
    (:sender, "550 5.7.1 Authentication required"),
    (:address, "530 5.7.0 Authentication required"),
    (:address, "534 5.1.1 Log in first"),
    (:address, "535 5.7.8 Bad credentials"),
    (:address, "450 4.2.0 Greylisted (550 5.1.1 at recipients)"),
    (:content, "451 4.3.0 Try later"),
  )
  expect_put_off(Refusal { stage, reply }, false)
}
