// The server restarts under another TIME_ZONE while a request is open.
import server/scenarios { TestClient, start }
import ./calendar { Period }
import ./candidate { Tier }
import ./testing/interpreter_calls { put_credential }
import ./testing/scenes { with_time_zone }
import ./testing/staff_calls { listed_bookings, opened, outcome, post_booking }
import ./testing/times { local_period, period }

with scenarios

// It's on March 1 in Chicago, and on March 2 in New York.
fn opened_late(sam: TestClient) -> Int {
  opened(sam, [local_period("2030-03-01T23:00", "2030-03-01T23:30")])
}

test "someone who's available by the corrected clock is booked, for the day that it shows" {
  with_time_zone("America/New_York", (sam, ann, bo) => {
    expect ann.client.put("/me/blocked_dates/2030-03-02", "").status() == 204
    id = opened_late(sam)
    start(["TIME_ZONE=America/Chicago"])

    expect outcome(sam, id, bo) == "higher_tier_available"
    expect post_booking(sam, id, ann).status() == 201
    expect listed_bookings(sam, "at_risk=true") == []
    expect sam.get("/bookings/1").text_at("request.last_day") == "2030-03-01"
    expect sam.get("/requests/{id}").text_at("last_day") == "2030-03-02"
  })
}

test "a review's last day is the one by which a credential was found to have expired" {
  with_time_zone("America/Chicago", (sam, _, bo) => {
    id = opened_late(sam)
    start(["TIME_ZONE=America/New_York"])
    expect post_booking(sam, id, bo).status() == 201

    review = sam.get("/bookings/1")
    expect review.text_at("request.last_day") == "2030-03-02"
    expect review.text_at("passed_over.0.reason") == "credential_expired"
    start(["TIME_ZONE=America/Chicago"])
    expect sam.get("/bookings/1").body == review.body
  })
}

// None of their clocks changes in the first days of March.
table City   | zone: Str            | offset: Int {
  pago_pago  | "Pacific/Pago_Pago"  | -11
  chicago    | "America/Chicago"    | -6
  new_york   | "America/New_York"   | -5
  kiritimati | "Pacific/Kiritimati" | 14
}

// A request's start is in hours from the start of 2030-03-02 in UTC, and a day is one of March.
type Hour = Int where 0 <= it <= 23
type Hours = Int where 1 <= it <= 12
type Day = Int where 1 <= it <= 4

data Work { start: Hour, length: Hours }

fn Work.days(self, city: City) -> List<Int> {
  List.filled_by(@length, hour => 2 + (@start + hour + city.offset).floor_div(24))
}

fn Work.last_day(self, city: City) -> Int { @days(city).max() else panic("it has an hour") }

fn march(day: Int) -> Text { "2030-03-0{day}" }

test "a booking keeps the days that it was judged by, whichever clocks come before and after" (
  work: Work,
  opened_in: City,
  booked_in: City,
  read_in: City,
  expiry: Day,
) {
  set_time_limit(5m)
  with_time_zone(opened_in.zone, (sam, ann, bo) => {
    expect put_credential(ann, :certified, march(expiry)).status() == 204
    starts_at = period("2030-03-02T00:00:00Z", "2030-03-03T00:00:00Z").starts_at + 1h * work.start
    id = opened(sam, [Period { starts_at, ends_at: starts_at + 1h * work.length }])

    start(["TIME_ZONE={booked_in.zone}"])
    last_day = work.last_day(booked_in)
    (person, tier) = if last_day <= expiry { (ann, Tier.certified) } else { (bo, Tier.screened) }
    expect outcome(sam, id, person) == tier.name

    start(["TIME_ZONE={read_in.zone}"])
    expect sam.get("/bookings/1").text_at("request.last_day") == march(last_day)
    expect sam.get("/requests/{id}").text_at("last_day") == march(work.last_day(opened_in))
    for day in 1..=4 {
      _ = person.client.put("/me/blocked_dates/{march(day)}", "")
      expect listed_bookings(sam, "at_risk=true").has(1) == work.days(booked_in).has(day)
      _ = person.client.delete("/me/blocked_dates/{march(day)}")
    }

    for day in 1..=4 {
      _ = put_credential(person, tier, march(day))
      expect listed_bookings(sam, "at_risk=true").has(1) == (day < last_day)
    }
  })
}
