// Scenes run the real server beside an empty database, on a simulated network and clock.
import sql
import server/db { Schema }
import server/scenarios { TestClient }
import server/test_db
import ./roster { hired }
import ./testing/account_calls { Person, joined, signed_in }
import ./testing/interpreter_calls { put_daily_hours }
import ./testing/staff_calls { opened }

pub fn with_server(scene: fn()) { with_server_on(database.Migrations.steps, [], scene) }

// Starts it on a database that has had just these migrations, and then these writes.
pub fn with_server_on(steps: [db.Step], inserts: [Sql], scene: fn()) {
  settings: [Str] = [
    "ADMIN_EMAIL=admin@example.com",
    "ADMIN_PASSWORD=first password",
    "SMTP={scenarios.mail_relay_address("smtp")}",
    "MAIL_FROM=portal@example.com",
    "TIME_ZONE=America/Chicago",
  ]
  test_db.run(main, steps, settings: settings, inserts: inserts, scene)
}

pub data Office { admin: TestClient, scheduler: TestClient }

// Signs in the admin and a scheduler, and lists Spanish.
pub fn open_office() -> Office {
  admin = signed_in("admin")
  expect admin.put("/languages/es", `{"name":"Spanish"}`).status() == 204
  Office { scheduler: joined(admin, "sam", :scheduler).client, admin }
}

// Ann is certified, Bo is screened, and both work at any hour. Request 1 is for Courtroom 4, from
// 10:00 to 12:00 on Tuesday.
pub data Hearing { admin: TestClient, sam: TestClient, ann: Person, bo: Person }

pub fn open_hearing() -> Hearing {
  office = open_office()
  (ann, bo) = (hired(office, "ann", :certified), hired(office, "bo", :screened))
  for person in [ann, bo] {
    expect put_daily_hours(person, "00:00", "24:00").status() == 204
  }

  expect opened(office.scheduler) == 1
  Hearing { admin: office.admin, sam: office.scheduler, ann, bo }
}
