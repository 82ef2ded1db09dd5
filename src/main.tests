// Scenes run the real server beside an empty database, on a simulated network and clock. The clock
// starts on Monday 2027-03-01, just after 09:00 UTC, which is 03:00 at the office.
import sql
import time
import server/db { Schema }
import server/scenarios { TestClient, move_clock }
import server/test_db
import ./availability { put_daily_hours }
import ./people { Person, joined }
import ./requests { opened }
import ./roster { hired }
import ./sessions { signed_in }

pub fn with_server(scene: fn()) { with_server_on(database.Migrations.steps, [], scene) }

// Starts it on a database that has had just these migrations, and then these writes.
pub fn with_server_on(steps: [db.Step], inserts: [Sql], scene: fn()) {
  settings: [Str] = [
    "ADMIN_EMAIL=admin@example.com",
    "ADMIN_PASSWORD=first password",
    "SMTP={scenarios.mail_relay_address("smtp")}",
    "MAIL_FROM=portal@example.com",
    "TIME_ZONE=America/Chicago",
  ]
  test_db.run(main, steps, settings: settings, inserts: inserts, scene)
}

pub data Office { admin: TestClient, scheduler: TestClient }

// Signs in the admin and a scheduler, and lists Spanish.
pub fn open_office() -> Office {
  admin = signed_in("admin")
  expect admin.put("/languages/es", `{"name":"Spanish"}`).status() == 204
  Office { scheduler: joined(admin, "sam", :scheduler).client, admin }
}

// Ann is certified, Bo is screened, and both work at any hour. Request 1 is for Courtroom 4, from
// 10:00 to 12:00 on Tuesday.
pub data Hearing { admin: TestClient, sam: TestClient, ann: Person, bo: Person }

pub fn open_hearing() -> Hearing {
  office = open_office()
  (ann, bo) = (hired(office, "ann", :certified), hired(office, "bo", :screened))
  for person in [ann, bo] {
    expect put_daily_hours(person, "00:00", "24:00").status() == 204
  }

  expect opened(office.scheduler) == 1
  Hearing { admin: office.admin, sam: office.scheduler, ann, bo }
}

pub fn move_clock_to(moment: Str) {
  move_clock((time.parse(moment) else panic("that's a time")) - Clock.now())
}

// Takes a time on the office's clock, such as "08:00".
pub fn on_monday_at(clock: Str) { move_clock_to("2027-03-01T{clock}:00-06:00") }
