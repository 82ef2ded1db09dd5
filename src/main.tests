// Scenes run the real server beside an empty database, on a simulated network and clock. The clock
// starts on Monday 2027-03-01, just after 09:00 UTC.
import server/db { Schema }
import server/scenarios
import server/test_db

pub fn with_server(scene: fn()) {
  settings: [Str] = [
    "ADMIN_EMAIL=admin@example.com",
    "ADMIN_PASSWORD=first password",
    "SMTP={scenarios.mail_relay_address("smtp")}",
    "MAIL_FROM=portal@example.com",
  ]
  test_db.run(main, database.Migrations.steps, settings: settings, scene)
}
