// The server restarts under another TIME_ZONE while a request is open.
import server/scenarios { TestClient, start }
import ./audit { listed }
import ./availability { put_daily_hours }
import ./bookings { outcome, post_booking }
import ./main { open_office, with_server }
import ./people { Person }
import ./requests { local_period, opened }
import ./roster { hired }

with scenarios

// Ann is certified through 2030-03-01, and Bo is screened for longer. Both work at any hour.
fn with_staff(zone: Str, scene: fn(TestClient, Person, Person)) {
  with_server(() => {
    office = open_office()
    ann = hired(office, "ann", :certified, "2030-03-01")
    bo = hired(office, "bo", :screened, "2040-01-01")
    for person in [ann, bo] {
      expect put_daily_hours(person, "00:00", "24:00").status() == 204
    }

    start(["TIME_ZONE={zone}"])
    scene(office.scheduler, ann, bo)
  })
}

// It's on March 1 in Chicago, and on March 2 in New York.
fn opened_late(sam: TestClient) -> Int {
  opened(sam, [local_period("2030-03-01T23:00", "2030-03-01T23:30")])
}

test "someone who's available by the corrected clock is booked, for the day that it shows" {
  with_staff("America/New_York", (sam, ann, bo) => {
    expect ann.client.put("/me/blocked_dates/2030-03-02", "").status() == 204
    id = opened_late(sam)
    start(["TIME_ZONE=America/Chicago"])

    expect outcome(sam, id, bo) == "higher_tier_available"
    expect post_booking(sam, id, ann).status() == 201
    expect listed(sam, "at_risk=true") == []
    expect sam.get("/bookings/1").text_at("request.last_day") == "2030-03-01"
    expect sam.get("/requests/{id}").text_at("last_day") == "2030-03-02"
  })
}

test "a review's last day is the one by which a credential was found to have expired" {
  with_staff("America/Chicago", (sam, _, bo) => {
    id = opened_late(sam)
    start(["TIME_ZONE=America/New_York"])
    expect post_booking(sam, id, bo).status() == 201

    review = sam.get("/bookings/1")
    expect review.text_at("request.last_day") == "2030-03-02"
    expect review.text_at("passed_over.0.reason") == "credential_expired"
    start(["TIME_ZONE=America/Chicago"])
    expect sam.get("/bookings/1").body == review.body
  })
}
