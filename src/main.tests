// Scenes run the real server beside an empty database, on a simulated network and clock.
import sql
import server/db
import server/scenarios
import server/test_db

pub fn with_server(scene: fn()) { with_server_on(database.Migrations.steps, [], scene) }

// Starts it on a database that has had just these migrations, and then these writes.
pub fn with_server_on(steps: [db.Step], inserts: [Sql], scene: fn()) {
  settings: [Str] = [
    "ADMIN_EMAIL=admin@example.com",
    "ADMIN_PASSWORD=first password",
    "SMTP={scenarios.mail_relay_address("smtp")}",
    "MAIL_FROM=portal@example.com",
    "TIME_ZONE=America/Chicago",
  ]
  test_db.run(main, steps, settings: settings, inserts: inserts, scene)
}
