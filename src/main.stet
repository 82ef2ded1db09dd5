// The interpreter qualification portal: an HTTP API on Postgres. Any number of copies can share the
// database. NOTES.md lists what must always hold, and README.md says what makes sure of it.

import cores
import settings
import system
import tzdata
import server/config
import server/db { Db }
import server/http
import server/members
import server/members_sql
import server/owned
import server/session
import server/session_sql
import server/tables
import ./access { Role }
import ./answers
import ./audit
import ./availability
import ./bookings
import ./contacts
import ./credentials
import ./database { accounts }
import ./languages
import ./mail_order
import ./mailer { Mailer }
import ./moves
import ./notices
import ./offers
import ./people
import ./reminders
import ./requests
import ./reviews
import ./roster
import ./sessions

const http_config = http.Config { max_body: 65_536, staff_role: Role.auditor.rank }

// No interpreter is given a `Staff`, which opens everyone's rows.
claim before http.serve(_, _, given) { given.staff_role > Role.interpreter.rank }

// Only the reminders reach everyone's rows with no caller, and nobody acts as another member.
claim never uses owned.Whole.shared except [reminders.queue_daily, reminders.send_queued]
claim never uses http.owner_for

// The office's tables are only reached by routes that are claimed to be for staff, by an
// interpreter's own bookings, offers and answers, by the job that mails people, and by the start
// that adds a first admin.
claim never uses tables.Shared.rows except [
  requests.add_routes,
  moves.add_routes,
  roster.add_routes,
  contacts.add_routes,
  offers.add_routes,
  bookings.add_routes,
  audit.add_routes,
  reviews.add_routes,
  access.own_booked_periods,
  access.own_booked_time,
  access.own_requests,
  access.own_periods,
  access.own_answers_to_add,
  notices.send_queued,
  access.handovers,
  access.first_admins,
]

// Only a start changes who the first admin is, or changes an account without outranking it.
claim never uses access.first_admins except [people.add_first_admin]
claim never uses members.allowed_by_app except [people.add_first_admin]

// Every booking goes through `book`, whose claim ties it to an approval.
claim never uses access.bookings_to_add except [bookings.save]
claim never uses access.passed_over_to_add except [bookings.save]
claim never uses bookings.save except [bookings.book]

// Every offer goes through `offer`, whose claim ties it to those who could be booked.
claim never uses access.offers_to_add except [offers.save]
claim never uses offers.save except [offers.offer]

// Every move goes through `move_request`, whose claims tie it to its mail.
claim never uses access.moves_to_add except [moves.save]
claim never uses moves.save except [moves.move_request]

// Only an interpreter's own call logs an answer as theirs.
claim never uses access.own_answers_to_add except [answers.give_answer]

fn add_routes(edit router: http.Router<Text>, post: Mailer) {
  from post

  sessions.add_routes(edit router)
  people.add_routes(edit router)
  languages.add_routes(edit router)
  credentials.add_routes(edit router)
  availability.add_routes(edit router)
  answers.add_routes(edit router)
  requests.add_routes(edit router)
  moves.add_routes(edit router)
  roster.add_routes(edit router)
  contacts.add_routes(edit router)
  offers.add_routes(edit router)
  bookings.add_routes(edit router)
  audit.add_routes(edit router)
  reviews.add_routes(edit router)
  router.background(() => sessions.mail_codes(post))
  router.background(reminders.queue_daily)
  router.background(() => reminders.send_queued(post))
  router.background(() => notices.send_queued(post))
  router.background(mail_order.sweep_daily)
  router.health("/healthz", () => true)
}

fn main() {
  system.private_file_modes()  // so that this machine's other users can't read what it saves

  // Check the settings first, since a migration can't be undone.
  host = settings.host("HOST") else "127.0.0.1"
  port = settings.port("PORT") else 8080
  http_config.validate(host)
  _ = mailer.from_settings()
  local = tzdata.load(Env.get("TIME_ZONE") else "")
    else fail config.invalid("TIME_ZONE", "it has to name a zone, such as America/Chicago")

  // Transactions behave as if they ran one at a time, across all copies of the server. So what a
  // handler has checked is still true when it commits.
  var opened = db.open_from_settings(db.all_serializable())
  opened.migrate<database.Migrations>()
  with Db = opened { people.add_first_admin() }

  cores.each(config.core_count(port), _ => {
    post = mailer.from_settings()  // Each core needs a relay of its own.
    with Db = opened,
        session.Sessions = session_sql.in_db(),
        settings.Given = settings.give(local) {
      http.serve(
        host,
        port,
        http_config,
        request => members_sql.identify_caller(request, accounts),
        http.json_errors,
        (edit router: http.Router<Text>) => add_routes(edit router, post),
      )
    }
  })
}
