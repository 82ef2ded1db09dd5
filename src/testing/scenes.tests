// The people and requests that scenes start with. main.tests starts the server, since only it can
// name `main`.
import server/scenarios { TestClient, start }
import ../candidate { Tier }
import ../main { with_server }
import ./account_calls { Person, joined, signed_in }
import ./interpreter_calls { put_credential, put_daily_hours }
import ./relay { with_relay }
import ./staff_calls { opened }
import ./times { local_period, monday, on_monday_at }

pub data Office { admin: TestClient, scheduler: TestClient }

// Signs in the admin and a scheduler, and lists Spanish.
pub fn open_office() -> Office {
  admin = signed_in("admin")
  expect admin.put("/languages/es", `{"name":"Spanish"}`).status() == 204
  Office { scheduler: joined(admin, "sam", :scheduler).client, admin }
}

// An interpreter of Spanish, who works from 09:00 to 17:00 every day.
pub fn hired(office: Office, name: Str, tier: Tier, expires_on: Str = "2030-01-01") -> Person {
  person = joined(office.admin, name, :interpreter)
  expect put_credential(person, tier, expires_on).status() == 204
  expect put_daily_hours(person, "09:00", "17:00").status() == 204
  person
}

fn hired_for_any_hour(
  office: Office,
  name: Str,
  tier: Tier,
  expires_on: Str = "2030-01-01",
) -> Person {
  person = hired(office, name, tier, expires_on)
  expect put_daily_hours(person, "00:00", "24:00").status() == 204
  person
}

// Ann is certified, Bo is screened, and both work at any hour. Request 1 is for Courtroom 4, from
// 10:00 to 12:00 on Tuesday.
pub data Hearing { admin: TestClient, sam: TestClient, ann: Person, bo: Person }

pub fn open_hearing() -> Hearing {
  office = open_office()
  ann = hired_for_any_hour(office, "ann", :certified)
  bo = hired_for_any_hour(office, "bo", :screened)
  expect opened(office.scheduler) == 1
  Hearing { admin: office.admin, sam: office.scheduler, ann, bo }
}

// Ann and Cy are certified, Bo is registered, and all three work at any hour. It's 08:00 on Monday,
// and request 1 is for 10:00 to 11:00.
pub data Court { admin: TestClient, sam: TestClient, ann: Person, bo: Person, cy: Person }

pub fn open_court() -> Court {
  office = open_office()

  // They join in reverse, so that a list in order of name isn't in that order by chance.
  cy = hired_for_any_hour(office, "cy", :certified)
  bo = hired_for_any_hour(office, "bo", :registered)
  ann = hired_for_any_hour(office, "ann", :certified)

  on_monday_at("08:00")
  expect opened(office.scheduler, [monday()]) == 1
  Court { admin: office.admin, sam: office.scheduler, ann, bo, cy }
}

// Mail goes to the relay in relay.tests. Request 1 is for Courtroom 4, and is ten days away. The
// scene gets Sam, and Ann, who's certified.
pub fn with_request_and_relay(scene: fn(TestClient, Person)) {
  with_server(() => {
    office = open_office()
    ann = hired(office, "ann", :certified)
    _ = opened(office.scheduler, [local_period("2027-03-11T10:00", "2027-03-11T11:00")])
    with_relay(() => scene(office.scheduler, ann))
  })
}

// The server runs in this time zone. The scene gets Sam, Ann and Bo. She's certified through
// 2030-03-01, he's screened for longer, and both work at any hour.
pub fn with_time_zone(zone: Str, scene: fn(TestClient, Person, Person)) {
  with_server(() => {
    office = open_office()
    ann = hired_for_any_hour(office, "ann", :certified, "2030-03-01")
    bo = hired_for_any_hour(office, "bo", :screened, "2040-01-01")
    start(["TIME_ZONE={zone}"])
    scene(office.scheduler, ann, bo)
  })
}
